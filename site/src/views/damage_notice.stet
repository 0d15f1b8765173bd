// Says that saved sheets couldn't be read, and offers what was saved.
import ../files
import ../rescue

pub view DamageNotice() {
  if rescue.damaged.is_empty() { return }

  <div class="damage">
    <p role="alert">
      <b>"Your saved sheets couldn’t be read."</b>
      " What was saved is kept until you dismiss this notice."
    </p>
    for at, text in rescue.damaged key at {
      <button class="small download" on.click={files.download_damaged(text)}>
        if at == 0 { "Download what was saved" } else { "Download save {at + 1}" }
      </button>
    }
    <button class="small ghost" on.click={rescue.discard_damaged()}>"Dismiss"</button>
  </div>
}

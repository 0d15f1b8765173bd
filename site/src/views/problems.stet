// Says what's wrong with each line that's marked.
import ../desk

pub view ProblemList() {
  problems = desk.draft.problems

  <section class="problems" aria-label="Problems">
    <header>
      <h2 role="status">"{problems.size.with_noun("thing", "things")} to mend"</h2>
      if desk.draft.last_good is some(version) {
        <button class="small" on.click={desk.write(version.text)}>
          "Back to the last good sheet"
        </button>
      }
    </header>
    <ul>
      for at, problem in problems key at {
        <li>
          <button class="link" on.click={desk.go_to_line(problem.line)}>
            "Line {problem.line}"
          </button>
          <span>{problem.message.words(desk.units)}</span>
        </li>
      }
    </ul>
  </section>
}

import ./rules/draft { Draft }
import ./rules/samples { Sample }
import ./views/cross_section { CrossSection }

var draft = Draft(Sample.jar.text)

view Page() {
  <main class="flow">
    if @draft.last_good is some(version) {
      <CrossSection plan={version.plan} units={:metric} layout={:wide}/>
    }
  </main>
}

// A provenance browser, which finds the figures that a corrected setting invalidates.
import icons { Icon }
import widgets/tooltips
import ./views/headline { Headline }
import ./views/inspector { Inspector }
import ./views/map { RunMap }

view Page() {
  <div class="page">
    <header class="masthead">
      <h1><Icon name={icons.git_branch}/>"Which Figures Are Stale"</h1>
    </header>
    <main>
      <Headline/>
      <div class="workspace">
        <section aria-label="Records"><RunMap/></section>
        <Inspector/>
      </div>
    </main>
    <tooltips.Tooltips/>
  </div>
}

// A provenance browser, which finds the figures that a corrected setting invalidates.
import icons { Icon }
import widgets/tooltips
import ./views/headline { Headline }
import ./views/map { RunMap }
import ./views/plan_panel { PlanPanel }

view Page() {
  <div class="page">
    <header class="masthead">
      <h1><Icon name={icons.git_branch}/>"Which Figures Are Stale"</h1>
    </header>
    <main>
      <Headline/>
      <div class="workspace">
        <section aria-label="Records"><RunMap/></section>
        <aside class="inspector" aria-label="Details"><PlanPanel/></aside>
      </div>
    </main>
    <tooltips.Tooltips/>
  </div>
}

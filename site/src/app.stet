// A provenance browser, which finds the figures that a corrected setting invalidates.
import icons { Icon }
import widgets/dialog
import widgets/shortcuts
import widgets/toasts
import widgets/tooltips
import ./commands
import ./editor
import ./forms/correction_form { CorrectionForm }
import ./forms/figure_form { FigureForm }
import ./forms/run_form { RunForm }
import ./forms/step_form { StepForm }
import ./history
import ./rules/rerun
import ./store
import ./views/headline { Headline }
import ./views/inspector { Inspector }
import ./views/notices { Notice, Welcome }
import ./views/records { Records }
import ./views/toolbar { Toolbar }

// A plan is only recorded as done once she has said that it is.
claim before rerun.record_plan(_) { dialog.confirm returned true }

// No handler saves a notebook unchecked. Undo and Redo only bring back one that was open before.
claim never uses Storage.set except [history.try_change, history.step_back, history.step_forward]

view Page() {
  var keys = shortcuts.Listener()

  <div
    class="page"
    on.keydown={if @keys.press(event, commands.available) is some(wanted) { commands.run(wanted) }}
  >
    <header class="masthead">
      <h1><Icon name={icons.git_branch}/>"Which Figures Are Stale"</h1>
      <Toolbar/>
    </header>
    <main>
      <Notice/>
      <Headline/>
      <div class="workspace">
        if store.book.runs.is_empty() { <Welcome/> } else { <Records/> }
        <Inspector/>
      </div>
    </main>
    <OpenForm/>
    if commands.is_searching {
      <shortcuts.Palette
        commands={commands.available}
        on.run={commands.run(value)}
        on.close={commands.stop_searching()}
      />
    }
    <dialog.ConfirmDialog/>
    <toasts.ToastList/>
    <tooltips.Tooltips/>
  </div>
}

view OpenForm() {
  form = editor.current else return

  match form {
    :correction(wrong, right) => <CorrectionForm initial={wrong} suggested={right}/>
    :run(run) => <RunForm original={run}/>
    :figure(figure) => <FigureForm original={figure}/>
    :step(step) => <StepForm key={step.run} step={step}/>
  }
}

// One figure: why it's stale or sound, the settings that it mixes, and its whole ancestry.
import widgets/toasts
import ../desk
import ../editor
import ../history
import ../rules/ancestry { Mixture, Use }
import ../rules/edits
import ../rules/hours
import ../rules/notebook { Source }
import ../rules/study { Verdict }
import ../store
import ./parts { PanelHeader, RecordButtons, SettingTag, SourceLink, why_sound }
import ./plan_buttons { PlottedButton }
import ./walk { WalkBack }

pub view FigurePanel(verdict: Verdict) {
  figure = verdict.figure

  <PanelHeader title={figure.name} is_stale={verdict.is_stale} is_ready={verdict.is_ready()}>
    <RecordButtons on.revise={editor.open(:figure(figure))} on.delete={delete(figure.name)}/>
  </PanelHeader>
  <Reasons verdict={verdict}/>
  for mixture in verdict.mixtures { <MixtureNote figure={figure.name} mixture={mixture}/> }
  <section id="made-from">
    <h3>"Made from"</h3>
    <div class="tags">
      for i, source in figure.sources key i { <SourceLink source={source}/> }
      for setting in figure.settings key setting.name { <SettingTag setting={setting}/> }
    </div>
  </section>
  <WalkBack mixed={verdict.mixtures.map(mixture => mixture.name)}/>
}

fn delete(name: Str) {
  if history.change(book => edits.delete_figure(edit book, name)) {
    toasts.show("Deleted “{name}”. Undo brings it back.")
  }
}

view Reasons(verdict: Verdict) {
  used = ancestry.uses_in(desk.family, verdict.figure)
  corrected = used.filter(use => use.setting.is_wrong(store.book.corrections))

  <section id="reasons">
    <Readers used={corrected} is_exempt={false}/>
    <Readers used={corrected} is_exempt={true}/>
    if not verdict.is_stale {
      <p>{why_sound(used)}</p>
    } else if verdict.is_ready() {
      <p>"It only has to be plotted again."</p>
      <Replacements sources={verdict.figure.sources}/>
      <PlottedButton figure={verdict.figure.name}/>
    } else if verdict.hours == 0 {
      <p>"It was made from a stale state at hour 0, which has to be saved again."</p>
    } else {
      <p>"Redoing this figure alone takes " <strong>{hours.long(verdict.hours)}</strong> "."</p>
    }
  </section>
}

view Readers(used: [Use], is_exempt: Bool) {
  for readership in ancestry.by_value(used.filter(use => use.is_exempt == is_exempt))
      key readership.setting.label() {
    <p>
      <SettingTag setting={readership.setting} is_exempt={is_exempt}/>
      " was read by {readership.readers.join(", ")}."
    </p>
  }
}

view Replacements(sources: [Source]) {
  for i, source in sources key i {
    version = desk.findings.audit.sound_version(desk.family.output_of(source)) else continue
    if version.source != source {
      <p>"Use {version.source.phrase()} in place of {source.phrase()}."</p>
    }
  }
}

view MixtureNote(figure: Str, mixture: Mixture) {
  <section class="mixture" class.meant={mixture.is_meant}>
    <strong>
      "{if mixture.is_meant { "Compares" } else { "Mixes" }} {mixture.values.size} values of {mixture.name}"
    </strong>
    for readership in mixture.values key readership.setting.value {
      <p><code>{readership.setting.value}</code>" in {readership.readers.join(", ")}"</p>
    }
    if not mixture.new_values.is_empty() {
      <p>"New since you marked it as on purpose: {mixture.new_values.join(", ")}"</p>
    }
    <label>
      <input
        type="checkbox"
        checked={mixture.is_meant}
        on.change={set_meant(figure, mixture, checked)}
      />
      "{mixture.name} differs on purpose"
    </label>
  </section>
}

fn set_meant(figure: Str, mixture: Mixture, is_meant: Bool) {
  history.change(book => edits.set_meant(edit book, figure, mixture, is_meant))
}

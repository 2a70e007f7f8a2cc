// Small views that the panels and the tables share.
import icons { Icon }
import ../rules/ancestry { Use }
import ../rules/notebook { Source }
import ../rules/settings { Setting }
import ../selection
import ../store

pub view Status(is_stale: Bool, is_ready: Bool = false) {
  <span class="badge soundness" class.stale={is_stale}>
    if is_stale { "Stale" } else { "Sound" }
    if is_ready { " · ready to plot" }
  </span>
}

pub view SettingTag(setting: Setting, is_exempt: Bool = false, is_mixed: Bool = false) {
  is_wrong = not is_exempt and setting.is_wrong(store.book.corrections)

  <code class="setting" class.stale={is_wrong} class.mixed={is_mixed}>
    {setting.label()}
    if is_wrong { " (wrong)" }
    if is_exempt { " (exempt)" }
  </code>
}

// Says why a result is sound, given what was read behind it.
pub fn why_sound(used: [Use]) -> Str {
  if used.any(use => use.is_exempt and use.setting.is_wrong(store.book.corrections)) {
    "Only exempt readings in its ancestry have a value that has been corrected."
  } else {
    "Nothing in its ancestry read a value that has been corrected."
  }
}

pub view SourceLink(source: Source) {
  <button class="link" on.click={selection.choose(:run(source.run))}>{source.label()}</button>
}

pub view FigureLink(name: Str) {
  <button class="link" on.click={selection.choose(:figure(name))}>{name}</button>
}

pub view PanelHeader(title: Str, is_stale: Bool, is_ready: Bool = false, children: view()) {
  <header class="panel-header">
    <div class="row">
      <button class="ghost small" on.click={selection.clear()}>
        <Icon name={icons.arrow_left}/>"Back to the plan"
      </button>
      children()
    </div>
    <div class="line"><h2>{title}</h2><Status is_stale={is_stale} is_ready={is_ready}/></div>
  </header>
}

pub view RecordButtons(on.revise, on.delete) {
  <button class="ghost small end" on.click={on.revise()}><Icon name={icons.pencil}/>"Edit"</button>
  <button class="ghost small" on.click={on.delete()}><Icon name={icons.trash_2}/>"Delete"</button>
}

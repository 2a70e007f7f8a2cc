// Small views that the panels and the tables share.
import icons { Icon }
import ../desk
import ../rules/notebook { Source }
import ../rules/settings { Setting }
import ../selection

pub view Status(is_stale: Bool) {
  <span class="badge soundness" class.stale={is_stale}>
    if is_stale { "Stale" } else { "Sound" }
  </span>
}

pub view SettingTag(setting: Setting, is_mixed: Bool = false) {
  is_wrong = setting.is_wrong(desk.book.corrections)

  <code class="setting" class.stale={is_wrong} class.mixed={is_mixed}>
    {setting.label()}
    if is_wrong { " (wrong)" }
  </code>
}

pub view SourceLink(source: Source) {
  <button class="link" on.click={selection.choose(:run(source.run))}>{source.label()}</button>
}

pub view FigureLink(name: Str) {
  <button class="link" on.click={selection.choose(:figure(name))}>{name}</button>
}

pub view PanelHeader(title: Str, is_stale: Bool) {
  <header class="panel-header">
    <div class="row">
      <button class="ghost small" on.click={selection.clear()}>
        <Icon name={icons.arrow_left}/>"Back to the plan"
      </button>
    </div>
    <div class="line"><h2>{title}</h2><Status is_stale={is_stale}/></div>
  </header>
}

// Warnings of settings that may be a wrong value in another spelling.
import icons { Icon }
import ../rules/near_matches { NearMatch }

pub view NearMatches(found: [NearMatch]) {
  if found.is_empty() { return }
  <section class="near-matches" aria-label="Near matches">
    <strong>
      <Icon name={icons.triangle_alert}/>
      "{found.size.with_noun("near match isn't", "near matches aren't")} counted as wrong"
    </strong>
    for near in found key near.setting {
      <p>
        <code>{near.setting.label()}</code>
        ", read by {near.readers.join(", ")}, looks like the wrong "
        <code>"{near.correction.setting} = {near.correction.wrong}"</code>"."
      </p>
    }
  </section>
}

// Warnings of settings that may be a wrong value in another spelling.
import icons { Icon }
import ../editor
import ../rules/near_matches { NearMatch }
import ../store

pub view NearMatches(found: [NearMatch], has_offers: Bool = false) {
  if found.is_empty() { return }
  <section class="near-matches" aria-label="Near matches">
    <strong>
      <Icon name={icons.triangle_alert}/>
      "{found.size.with_noun("near match isn't", "near matches aren't")} counted as wrong"
    </strong>
    for near in found key near.setting {
      <div>
        <p>
          <code>{near.setting.label()}</code>
          ", read by {near.readers.join(", ")}, looks like the wrong "
          <code>"{near.correction.setting} = {near.correction.wrong}"</code>
        </p>
        if has_offers {
          <button
            class="small"
            aria-label="Correct it too: {near.setting.label()}"
            on.click={correct_too(near)}
          >
            "Correct it too…"
          </button>
        }
      </div>
    }
  </section>
}

// The right value may have been corrected since, so this offers the one that the plan uses.
fn correct_too(near: NearMatch) {
  right = near.correction.outcome().corrected(store.book.corrections)
  editor.open(:correction(near.setting, right.value))
}

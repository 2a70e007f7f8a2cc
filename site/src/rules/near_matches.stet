// Settings that may be a wrong value in another spelling. They're only warned of, so nothing that
// works out a verdict, a restart or an hour uses this file.
import ./ancestry { Use }
import ./settings { Correction, Setting, is_number, is_same_value }

// `setting` is spelled just as its readers have it, and `correction` is the first that it's near.
pub data NearMatch { setting: Setting, readers: List<Text>, correction: Correction }

const suffix_marks = ascii_set(" \t_")

// What's left of a value without its case, a number's unit or kind, or the way it says true or
// false.
fn gist(value: Str) -> Text {
  lower = value.trim().lower_ascii()
  if lower.bytes.find_in(suffix_marks) is some(end) and is_number(lower[..end]) {
    return lower[..end]
  }

  match lower {
    ".true." | "true" => "t"
    ".false." | "false" => "f"
    else => lower
  }
}

fn is_near(setting: Setting, correction: Correction, corrections: [Correction]) -> Bool {
  setting.name.bytes.equals_no_case_ascii(correction.setting)
    and is_same_value(gist(setting.value), gist(correction.wrong))
    and not is_same_value(setting.value, correction.right)
    and not setting.is_wrong(corrections)
}

pub fn find(used: [Use], corrections: [Correction]) -> List<NearMatch> {
  claim never panics
  claim terminates

  // Each near match is given once, with all who read it and aren't exempt.
  claim result.all_distinct(it => it.setting)
  claim every use in used {
    if not use.is_exempt
        and corrections.any(correction => is_near(use.setting, correction, corrections)) {
      any near in result { near.setting == use.setting and near.readers.has(use.reader) }
    }
  }

  // Nothing else is given, and nobody else is named.
  claim every near in result {
    corrections.has(near.correction)
      and is_near(near.setting, near.correction, corrections)
      and used.any(use => use.setting == near.setting and not use.is_exempt)
      and every reader in near.readers {
        used.has(Use { setting: near.setting, reader, is_exempt: false })
      }
  }

  // She's never asked to correct what's marked as wrong already, or the value that she gave for it.
  claim every near in result {
    not near.setting.is_wrong(corrections) and near.setting.value != near.correction.right
  }

  suspects = used.filter(
    use => not use.is_exempt and corrections.any(it => is_near(use.setting, it, corrections))
  )
  spellings = Set.of(suspects.map(use => use.setting)).keys()
  found = spellings.map(setting => NearMatch {
    setting,
    readers: readers_of(setting, suspects),
    correction: corrections.first_where(it => is_near(setting, it, corrections))
      else panic("a suspect is near some correction"),
  })

  prove every use in suspects {
    spellings.find(use.setting) is some(at)
      and found[at].setting == use.setting
      and found[at].readers.has(use.reader)
  }

  prove every use in suspects { used.has(use) }
  prove every near in found {
    every reader in near.readers { suspects.has(Use { setting: near.setting, reader }) }
  }

  found
}

fn readers_of(setting: Setting, used: [Use]) -> List<Text> {
  proved require used.all(use => not use.is_exempt)
  claim every use in used {
    if use.setting == setting { result.has(use.reader) }
  }

  claim every reader in result { used.has(Use { setting, reader }) }

  used.filter(use => use.setting == setting).map(use => use.reader)
}

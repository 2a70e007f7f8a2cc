// What has been worked out from the open notebook.
import ./rules/ancestry
import ./rules/example
import ./rules/study { Study }
import ./store

pub live findings = Study(store.book)
pub live family = @findings.audit.lineage
pub live uses = ancestry.all_uses(store.book)
pub live values = ancestry.all_values(@uses)

pub live uncorrected =
  @values.map(it => it.setting).filter(it => not it.is_wrong(store.book.corrections))

pub live is_example = example.is_thesis(store.book)

// Sample codes are compared by their keys. A key has a row of its own, because a sample's row never
// changes, and the samples of earlier releases were saved with none.
import sql { Row }
import server/db { Tx }
import ./access { Recorder }
import ./words

data SampleKey is Row { code: Text, key: Text }

fn SampleKey.of(code: Str) -> SampleKey { SampleKey { code, key: words.key_of(code) } }

// The database refuses a new sample unless this is called in the same transaction.
pub fn add(recorder: Recorder, edit tx: Tx, code: Str) {
  tx.insert(access.sample_keys_to_add(recorder), SampleKey.of(code))
}

// Returns the weighing of each sample whose code reads as this one does. Only earlier releases can
// have saved several.
pub fn weighings_with(edit tx: Tx, code: Str) -> List<Int> {
  tx.all<Int>("""
    select (select sample.weighing_id from {access.samples()} where sample.code = sample_key.code)
    from {access.sample_keys()} where sample_key.key = {words.key_of(code)}
    """)
}

// Gives a key to each sample that has none, which a migration can't, since SQL doesn't compare text
// as `words.key_of` does. Call it before serving. It can be cut short, or run by several copies at
// once.
pub fn add_missing() {
  var after = ""
  loop {
    // Both tables are read from `after`, or Postgres goes through all the earlier keys each time.
    codes = db.all<Text>("""
      select sample.code from {access.samples()}
      where sample.code > {after} and not exists (
        select 1 from {access.sample_keys()}
        where sample_key.code = sample.code and sample_key.code > {after})
      order by sample.code limit 1000
      """)
    after = codes.last() else return
    missing = codes.map(code => SampleKey.of(code))
    db.transaction(tx => {
      _ = tx.insert_all_new_and_count(access.missing_sample_keys(), "code", missing)
    })
  }
}

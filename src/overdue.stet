// The clock alone can break a promise, as when a crate's arrival is so late that it leaves no time
// for cleaning. One copy of the server looks for those each minute.
import server/jobs_sql
import ./store/promises { Act }

pub fn run() {
  jobs_sql.every("release overdue promises", 1m, tx => {
    now = Clock.now()
    crate_ids = tx.all<Int>("""
      select distinct crate_id from leg join journey on journey.id = leg.journey_id
      where (status = 'planned' and departs_at < {now})
        or (status = 'underway' and arrives_at < {now})
      """)

    // There's no reply, so these releases show only in the crates' histories.
    var act = Act(account_id: none, now)
    promises.settle(edit tx, crate_ids, edit act)
  })
}

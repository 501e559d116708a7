// Coordinators describe the cities.
import json { Json }
import server/db { Tx }
import server/http { Staff }
import server/verbs { Verbs }
import ../core/network { Cents, CityCode, Hours, size_count }

pub fn add_routes(edit router: http.Router<Text>) { router.change("PUT /cities/:code", put_city) }

type Name = Text where 1 <= it.char_count() <= 100

data CityTerms is Json { name: Name, cleaning_hours: Hours, crate_cents: [Cents?; size_count] }

fn put_city(_: Staff<Text>, edit tx: Tx, code: CityCode, terms: CityTerms) {
  tx.execute("""
    insert into city (code, name, cleaning_hours, crate_cents)
    values ({code}, {terms.name}, {terms.cleaning_hours}, {terms.crate_cents}::bigint[])
    on conflict (code) do update set
      name = excluded.name,
      cleaning_hours = excluded.cleaning_hours,
      crate_cents = excluded.crate_cents
    """)
}

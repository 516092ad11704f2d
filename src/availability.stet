// The specialty and the days that each member gives to the next sprint.
import calls { Edit, Seen }
import server/backend { User }
import server/store
import ../share/days { Days, EnteredDays }
import ../share/plan { Contribution }
import ../share/sprint { Dates }
import ./access
import ./account
import ./commit_rules
import ./specialties
import ./sprints
import ./state { Offer, State }

// What a member's form has. The specialty is "" until they've chosen one.
pub data Entry { specialty_id: Text, days: EnteredDays? }

export query mine(user: User, db: State, team_id: Text) -> Entry {
  _ = access.permit(db, user, team_id, :take_part)
  offer = db.offers.get((team_id, user.id)) else return Entry { specialty_id: "", days: none }
  Entry { specialty_id: offer.specialty_id, days: offer.days }
}

// `seen` keeps a screen that's out of date from giving one sprint's days to another.
export mutation enter(
  user: User,
  edit db: State,
  team_id: Text,
  seen: Seen<Dates>,
  change: Edit<Entry>,
) -> Entry {
  saved = mine(user, db, team_id)
  dates = sprints.next(db, team_id).dates
  seen.check_unchanged(
    dates,
    message: "The next sprint has different dates now. Check your days, and save again.",
  )
  entry = change.over(saved)
  _ = specialties.name_of(db, team_id, entry.specialty_id)
  length = Days(dates.day_count())
  if (entry.days else 0) > length {
    fail calls.invalid("The sprint has only {days.in_words(length)}.")
  }

  db.offers.put((team_id, user.id), Offer { specialty_id: entry.specialty_id, days: entry.days })
  entry
}

pub fn contributions(db: State, team_id: Str) -> List<Contribution> {
  claim commit_rules.are_saved_days(db, team_id, result)

  var found = List<Contribution>()
  keys = db.offers.keys_in(:under(team_id))
  for done, key in keys {
    invariant every i in 0..done {
      db.offers.row(keys[i])?.days is none or any one in found { one.person_id == keys[i].1 }
    }

    invariant every one in found {
      db.offers.row((team_id, one.person_id))
        == Offer { specialty_id: one.specialty_id, days: one.days }
    }

    invariant every one in found {
      every i in done..keys.size { one.person_id != keys[i].1 }
    }

    invariant every later in 0..found.size {
      every i in 0..later { found[i].person_id != found[later].person_id }
    }

    person_id = key.1
    offer = db.offers.get(key) else continue
    given = offer.days else continue
    name = account.name_of(db, person_id)
    found.push(Contribution { person_id, name, specialty_id: offer.specialty_id, days: given })
  }

  found
}

// Everyone is then asked for their days again.
pub fn clear_days(edit offers: store.Table<(Text, Text), Offer>, team_id: Str) {
  claim every key: (Text, Text) {
    offers.row(key)
      == if key.0 == team_id { cleared((old offers).row(key)) } else { (old offers).row(key) }
  }

  clear_rows(edit offers, offers.keys_in(:under(team_id)))
}

// Clears one person's days in every team that they're in.
pub fn clear_days_of(edit db: State, person_id: Str) {
  claim db.differs_only_in_offers(old db)
  claim every key: (Text, Text) {
    db.offers.row(key)
      == if key.1 == person_id and db.memberships.row(key) is not none {
        cleared((old db).offers.row(key))
      } else {
        (old db).offers.row(key)
      }
  }

  clear_rows(edit db.offers, db.memberships.all_with_key(it => it.user, person_id).keys())
}

fn clear_rows(edit offers: store.Table<(Text, Text), Offer>, keys: [(Text, Text)]) {
  claim every key: (Text, Text) {
    offers.row(key)
      == if keys.has(key) { cleared((old offers).row(key)) } else { (old offers).row(key) }
  }

  for done, key in keys {
    invariant every other: (Text, Text) {
      offers.row(other)
        == if keys[..done].has(other) {
          cleared((old offers).row(other))
        } else {
          (old offers).row(other)
        }
    }

    offer = offers.get(key) else continue
    offers.put(key, Offer { ..offer, days: none })
  }
}

pub spec fn cleared(row: Offer?) -> Offer? {
  offer = try row
  Offer { ..offer, days: none }
}

// Someone who isn't giving any days of it just has to choose another specialty.
pub fn forget_specialty(edit db: State, team_id: Str, specialty_id: Str) {
  claim db.differs_only_in_offers(old db)
  claim every key: (Text, Text) {
    db.offers.row(key) == (old db).offers.row(key)
      or (db.offers.row(key) is none
        and (old db).offers.row(key) is some(was)
        and was.specialty_id == specialty_id
        and (was.days else 0) == 0)
  }

  claim every key: (Text, Text) {
    key.0 == team_id or db.offers.row(key) == (old db).offers.row(key)
  }

  claim if succeeds {
    every key: (Text, Text) {
      key.0 != team_id or db.offers.row(key)?.specialty_id != specialty_id
    }
  }

  keys = db.offers.keys_in(:under(team_id))
  for done, key in keys {
    invariant every i in 0..done { db.offers.row(keys[i])?.specialty_id != specialty_id }

    offer = db.offers.get(key) else continue
    if offer.specialty_id != specialty_id { continue }
    if (offer.days else 0) > 0 {
      fail calls.invalid(
        "{account.name_of(db, key.1)} is giving days of that specialty, so it has to stay."
      )
    }

    db.offers.remove(key)
  }
}

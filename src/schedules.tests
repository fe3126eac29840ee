// A history with a day missing or repeated is never billed.
fn spell(after: time.DayNumber, days: Days) -> Spell {
  Spell { after: Date.from_day_number(after), days, is_instant: false, ending: :used }
}

expect Spells.of([spell(0, 5), spell(5, 3), spell(8, 0)]) is not none
expect Spells.of([spell(0, 5), spell(6, 3)]) is none
expect Spells.of([spell(0, 5), spell(4, 3)]) is none
expect Spells.of([spell(5, 3), spell(0, 5)]) is none

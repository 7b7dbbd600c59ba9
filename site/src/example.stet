// The night that a first visit shows: a rehearsal that's two and a half hours in.
import ./change { Card, Change, Minute, Minutes, WayBack }
import ./night { Night }
import ./session { Session }

pub fn example_session(opening: Minute) -> Session {
  var night = Night.of("Payments cutover", opening, 2, example_changes())
    else panic("the example's cards fit together")
  began = opening - 420
  play_first_hours(edit night, began) catch _ { panic("the example keeps the rules") }
  Session.example(night, began + 150)
}

fn play_first_hours(edit night: Night, began: Minute) {
  night.start(1, began)
  night.start(3, began + 5)
  night.verify(3, began + 30)
  night.start(10, began + 35)
  night.verify(1, began + 45)
  night.start(2, began + 50)
  night.begin_undo(10, began + 70)
  night.finish_undo(10, began + 90)
  night.verify(2, began + 100)
  night.start(5, began + 110)
  night.start(4, began + 120)
}

table Example | title: Str | system: Str | make: Minutes | check: Minutes | way_back: WayBack
    | builds_on: List<Int> {
  columns      | "Add ISO 20022 columns" | "Ledger database" | 30  | 15 | :undo(35)     | []
  ledger       | "Deploy ledger 8.2"     | "Core ledger"     | 25  | 20 | :undo(30)     | [1]
  certificates | "Rotate certificates"   | "Card gateway"    | 15  | 10 | :undo(15)     | []
  hub          | "Switch to the new hub" | "Payments"        | 45  | 25 | :undo(45)     | [2]
  cards        | "Upgrade authorization" | "Card gateway"    | 30  | 20 | :undo(40)     | [3]
  mobile       | "Release mobile API 12" | "Mobile banking"  | 20  | 15 | :undo(20)     | [2]
  archive      | "Reindex the archive"   | "Statements"      | 120 | 40 | :undo(90)     | [1]
  keys         | "Destroy the old keys"  | "Key vault"       | 10  | 10 | :irreversible | [3]
  fraud        | "Load new fraud rules"  | "Fraud engine"    | 20  | 30 | :undo(25)     | [4, 5]
  cash         | "Patch the ATM switch"  | "Cash machines"   | 20  | 15 | :undo(20)     | []
}

table undo_note(example: Example) -> Str {
  :columns      => "Run the down migration, then compare row counts."
  :ledger       => "Redeploy 8.1, and replay the posting queue."
  :certificates => "Rebind the old certificates on both nodes."
  :hub          => "Drain the queue, then route back to the old hub."
  :cards        => "Fail over to the standby, which has the old build."
  :mobile       => "Send all traffic back to API 11."
  :archive      => "Restore the index from the 22:00 snapshot."
  :keys         => ""
  :fraud        => "Reload last week's rule set."
  :cash         => "Boot the previous firmware."
}

fn example_changes() -> List<Change> {
  Example.all.map(example => Change {
    id: Int(example) + 1,
    card: Card {
      title: example.title,
      system: example.system,
      make: example.make,
      check: example.check,
      way_back: example.way_back,
      undo_note: undo_note(example),
      builds_on: example.builds_on,
    },
  })
}

// No way of giving a name lets it pass for another.
import calls { Edit }
import server/scenarios { anonymous }
import ./account { set_own_name }
import ./areas
import ./candidates
import ./main { play }
import ./people
import ./platforms
import ./shop { Shop, empty_shop }

// The ranges of characters that draw nothing or a blank. This has all that Chromium leaves without
// ink, apart from spaces and most unassigned ones, and a few that only rarer fonts do.
const inkless: List<(Int, Int)> = [
  (0x0, 0x8), (0xE, 0x1F), (0x7F, 0x9F), (0xAD, 0xAD), (0x34F, 0x34F), (0x61C, 0x61C),
  (0x115F, 0x1160), (0x17B4, 0x17B5), (0x180B, 0x180F), (0x2009, 0x200F), (0x2028, 0x202F),
  (0x2060, 0x206F), (0x2800, 0x2800), (0x3164, 0x3164), (0xFB37, 0xFB37), (0xFE00, 0xFE0F),
  (0xFEFF, 0xFEFF), (0xFFA0, 0xFFA0), (0xFFF0, 0xFFFC), (0x13430, 0x13442), (0x16FE4, 0x16FE4),
  (0x1BCA0, 0x1BCA3), (0x1D159, 0x1D159), (0x1D173, 0x1D17A), (0xE0000, 0xE0FFF),
]

test "no character without ink tells two names apart, wherever it's put" {
  for (first, last) in inkless {
    for code in first..=last {
      odd = Char.of(code) else panic("the ranges have no surrogates")
      for forged in ["{odd}Mia Li", "M{odd}ia Li", "Mia {odd} Li", "Mia Li{odd}"] {
        expect reads_the_same(forged, "Mia Li") and reads_the_same("Mia Li", forged)
        expect not reads_the_same(forged, "Mia Lu")
      }
    }
  }
}

type Fault = fine | clash | unreadable

// These are tried where "RC 12" is taken.
table Attempt        | typed: Str                      | fault: Fault {
  object             | "RC 12\u{FFFC}"                 | :clash
  annotation         | "R\u{FFF9}C 1\u{FFFB}2"         | :clash
  control            | "RC 1\u{1}2"                    | :clash
  blank_as_gap       | "RC\u{2800}12"                  | :clash
  filler_as_gap      | "RC\u{3164}12"                  | :clash
  hair_space         | "R\u{200A}C 12"                 | :clash
  only_blanks        | "\u{2800} \u{3164}"             | :unreadable
  only_unseen        | "\u{200B}\u{FFFC}"              | :unreadable
  reversed           | "\u{202E}21 CR\u{202C}"         | :unreadable
  override_left_open | "Beta\u{202E}"                  | :unreadable
  isolated           | "\u{2067}12\u{200F} RC\u{2069}" | :unreadable
  digits_swapped     | "RC \u{200F}2\u{200F}1"         | :clash
  other_digits       | "RC 21"                         | :fine
  pasted_digits      | "RC \u{200E}21"                 | :fine
  other_gaps         | "RC1 2"                         | :fine
  braille            | "\u{2817}\u{2800}\u{2809}"      | :fine
  hebrew             | "דנה!\u{200F}"                  | :fine
  sinhala            | "ශ්\u{200D}රී"                    | :fine
  emoji              | "👩\u{200D}🔬"                  | :fine
}

type Naming = rename | join | invite | add_area | rename_area | add_platform | enter_candidate

// Returns the call's status. Someone who joins or is invited has no team yet, and so no namesake.
fn give_name(shop: Shop, naming: Naming, name: Str) -> Int {
  reply = match naming {
    :rename => shop.tom.post_call(Server.account.rename(Edit.of("Tom", name)))
    :join => anonymous().post_call(Server.account.join(name, "vic@example.com", "a-password", none))
    :invite => shop.mia.post_call(Server.people.invite(name, "vic@example.com", :tester))
    :add_area => shop.mia.post_call(Server.areas.add(shop.id, name))
    :rename_area => {
      spare = shop.mia.send(Server.areas.add(shop.id, "Spare"))
      shop.mia.post_call(Server.areas.rename(shop.id, spare, Edit.of("Spare", name)))
    }
    :add_platform => shop.mia.post_call(Server.platforms.add(shop.id, name))
    :enter_candidate => shop.mia.post_call(Server.candidates.enter(shop.id, 1, [], name))
  }

  reply.status()
}

test "every way of giving a name refuses just those that would deceive" with scenarios {
  set_time_limit(3m)
  play(() => {
    shop = empty_shop()
    set_own_name(shop.mia, "RC 12")
    _ = shop.mia.send(Server.areas.add(shop.id, "RC 12"))
    _ = shop.mia.send(Server.platforms.add(shop.id, "RC 12"))
    _ = shop.mia.send(Server.candidates.enter(shop.id, 0, [], "RC 12"))

    (naming, attempt) =
      (Naming.all[each(0..Naming.all.size)], Attempt.all[each(0..Attempt.all.size)])
    is_refused = match attempt.fault {
      :fine => false
      :clash => naming is not :join | :invite
      :unreadable => true
    }

    expect give_name(shop, naming, attempt.typed) == if is_refused { 400 } else { 200 }
  })
}

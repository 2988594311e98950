import ./campaign
import ./playing { answer_to, lodge_win, win_in_20 }

test "the list has the tales before any play" {
  expect answer_to("palaces").contains("8  The Great Palace")
}

test "the list marks each attempt that's in progress" {
  played = "1,2,hint,palace 2,1,palace 1"
  expect [" 1 peacock,", "3 of 3  3 harps", "Hint:"].all(words => answer_to(played).contains(words))
  expect answer_to("{played},moves") == "So far: 1 2."
  expect answer_to("{played},palaces").starts_with(
    "1  The Breakfast Lodge  in progress, 2 sent 2  The Dower House  in progress, 1 sent "
      + "3  The Narrow Folly 4  "
  )
  expect answer_to("{played},palaces").ends_with("Palaces won: 0.")
  expect answer_to("{played},undo,undo,moves") == "Nothing has been sent."
}

test "the list marks the best win, and a later attempt beside it" {
  list = answer_to("{lodge_win},hint,nudge,undo,4,afresh,hint,1,palaces")
  expect list.starts_with("1  The Breakfast Lodge  won in 5, unaided; in progress, 1 sent 2  ")
  expect list.ends_with("Palaces won: 1.")
}

test "the list has just the invented palaces that have a mark, by number" {
  played = "palace 161,4,palace 11,nudge,{win_in_20},palace 10,hint,palace 12,palace 9,2"
  expect answer_to("{played},palaces").cut_text("8  The Great Palace ").1
    == "9  The Damp Chateau  in progress, 1 sent "
      + "11  {campaign.chapter(11).title}  won in 20, with nudges "
      + "161  {campaign.chapter(161).title}  in progress, 1 sent "
      + "From 9 on, a palace is invented for any number you like. Palaces won: 1."
}

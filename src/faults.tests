import ./notation { pages_of, panels }

fn faults_in(marks: Str, booklet: Str, places: Str = "") -> Text {
  found = find(Order(pages_of(marks, places)), panels(booklet))
  found.map(fault => "{fault.page + 1} {fault.kind}").join(", ")
}

expect faults_in("..<>.", "1 _ 2 3 4 5") == ""
expect faults_in("....", "1 2 _ 4") == "3 missing"
expect faults_in("...", "1 2 2 3") == "2 repeated"
expect faults_in("....", "1 2 3 2 _ 4") == "2 repeated"
expect faults_in("....", "1 3v 2v 4") == "3 upside_down, 2 out_of_order, 2 upside_down"
expect faults_in("...", "1 2 3 _") == "3 cover_inside"
expect faults_in("...", "_ 1 2 3") == "1 cover_inside"
expect faults_in("..<>..", "1 2 3 4 5 6") == "4 facing_apart"
expect faults_in(".<>.", "1 2 _ _ 3 4") == "3 facing_apart"
expect faults_in("..", "") == "1 cover_inside, 2 cover_inside, 1 missing, 2 missing"

test "a cover isn't a left-hand or a right-hand page" {
  expect faults_in("....", "1 2 3 4", ".lr.") == ""
  expect faults_in("....", "1 2 3 4", ".rl.") == "2 out_of_place(right), 3 out_of_place(left)"
  expect faults_in("...", "1 _ _ 2", ".l.") == "2 out_of_place(left), 3 cover_inside, 3 missing"
  expect faults_in("...", "2 _ _ 3", ".r.") == "1 cover_inside, 2 out_of_place(right), 1 missing"
}

test "being out of place is a page's last fault" {
  expect faults_in("..<>.", "1 2 3 4v _ 5", "...r.")
    == "4 upside_down, 4 facing_apart, 4 out_of_place(right)"
}

test "the inside of a cover is the panel that backs onto it" {
  expect faults_in("....", "1 2 _ _ 3 4", ".fb.") == ""
  expect faults_in("....", "1 _ _ 2 3 _ _ 4", ".fb.")
    == "2 out_of_place(inside_front), 3 out_of_place(inside_back)"
}

test "a loose sheet hides the center spread" {
  expect faults_in("....", "1 _ _ 2 3 _ _ 4", ".cc.") == ""
  expect faults_in("....", "1 _ 2 _ _ 3 _ 4", ".cc.")
    == "2 out_of_place(center), 3 out_of_place(center)"
  expect faults_in("....", "1 _ 2 3 _ 4", ".cc.")
    == "2 out_of_place(center), 3 out_of_place(center)"
}

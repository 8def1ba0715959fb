import ../notation { pages_of, panels }

// Neither version makes most of these faults, so no run of the command shows their words.
test "a verdict says what is wrong with each page" {
  expected = """
    It has 6 faults:
      [3] Page 3 doesn't face the page before it
      [2] Page 2 comes after a later page
      [2] Page 2 is upside down
      [1] Page 1 appears more than once
      [5] Page 5 is a cover, but isn't on the outside
      [4] Page 4 is missing
    """
  expect verdict("It", Order(pages_of(".<>..")), panels("1 3 2v 1 5 _")) == "{expected}\n"
}

// What can be wrong with a list, and what its author is told.

pub table Problem | message: Str {
  no_activity     | "there's no activity: begin with a line such as \"- Make the device\""
  second_top      | "there's already a top activity: indent this one below it"
  no_owner        | "these arrows have to be indented below their activity"
  under_arrows    | "this is under a bullet of arrows: indent it less, or retitle that activity"
  uneven_indent   | "this activity doesn't line up with the steps before it"
  tab_indent      | "indent with plain spaces, and not with tabs"
  unknown_line    | "begin the line with -, input:, rule:, output:, equipment: or bundle"
  empty_name      | "a name is missing"
  bad_quotes      | "a quoted name needs a closing quote, and then a comma or the end of the line"
  control_char    | "the line has a control character"
  bad_bundle      | "write a bundle as \"bundle Name: First arrow, Second arrow\""
  unclear_bundle  | "quote the bundle's name, since it could end at more than one colon"
  bundle_twice    | "this bundle is already declared"
  circular_bundle | "this bundle is inside itself"
  loose_retired   | "retired numbers have to be indented below their parent"
  bad_retired     | "write retired numbers as \"retired: A3.1, A3.4\""
  retired_bullet  | "remove the bullet, so that this line retires its numbers"
  top_number      | "the top activity's number has to be A0"
  loose_parent    | "give this number's parent a fixed number too"
  wrong_parent    | "a number has to continue its parent's by one position, as A3 does A0 and A3.2 does A3"
  bad_position    | "a position has one to nine digits, and doesn't begin with 0"
  no_number_left  | "this step's position would have more than nine digits: give it a number"
  number_twice    | "this number is already given"
}

pub data Mistake { line: Int, problem: Problem }

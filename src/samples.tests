// Drafts that the tests of several modules use. Yes is option 0, and no is option 1.
import ./formula { Answers }

pub const link = "question a:\nquestion b:\nstatement: a requires b\n"

// The classic dilemma, and three voters who adopt a and b, but not c.
pub const dilemma = "question a:\nquestion b:\nquestion c:\nstatement: a and b requires c\n"
pub const divided: List<Answers> = [[0, 0, 0], [0, 1, 1], [1, 0, 1]]

// Yes-or-no questions q1, q2 and so on, each of which requires the one before it.
pub fn chain(length: Size) -> Text {
  var text = "question q1:\n"
  for n in 2..=length {
    text.add("question q{n}:\nstatement: q{n} requires q{n - 1}\n")
  }

  text
}

// A motion that needs a large majority, and rules out the first of several sites.
pub fn motion_and_sites(percent: Int, sites: Size) -> Text {
  """
    question park:
      threshold: at least {percent}%
    question site:
      options: {List.filled_by(sites, at => "site{at + 1}").join(", ")}
      threshold: most votes
    statement: park excludes site is site1
    """
}

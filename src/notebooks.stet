// The researchers' saved scores, as the analysis is given them.
import ./analysis { Votes }
import ./readings { Reading }
import ./sheets { Sheet }

// One researcher's sheet for each specimen, if they scored it.
pub type Notebook = List<Sheet?>

pub spec fn reading_in(notebook: [Sheet?], feature: Int, specimen: Int) -> Reading? {
  sheet = try try notebook.get(specimen)
  try sheet.readings.get(feature)
}

// Whether these have, for each feature and specimen, the reading of each researcher who gave one.
pub spec fn are_votes_of(votes: [Votes], team: [Notebook], features: Int, specimens: Int) -> Bool {
  opaque  // so that it doesn't slow down the proofs about storing and showing a result

  claim if result {
    votes.size == features and every column in votes { column.size == specimens }
  }

  votes.size == features and every feature, column in votes {
    column.size == specimens and every specimen, readings in column {
      readings == team.filter_map(notebook => reading_in(notebook, feature, specimen))
    }
  }
}

// Returns the same scores by feature and specimen, without who gave them.
pub fn votes_of(team: [Notebook], features: Size, specimens: Size) -> List<Votes> {
  claim are_votes_of(result, team, features, specimens)

  List.filled_by(features, feature => List.filled_by(specimens, specimen => {
    team.filter_map(notebook => notebook[specimen]?.readings[feature])
  }))
}

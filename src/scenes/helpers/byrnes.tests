// A family that many scenes start from.
import server/scenarios { Reply, TestClient }
import ./statements { born, shows }
import ./test_family { TestFamily, start_family }

// Nora was born in 1900 and Rose in 1950. Ann was born in 1945, lived in Cork until 1970, and knew
// only Nora. Bob has recorded nothing.
pub data Byrnes {
  family: TestFamily,
  rita: TestClient,
  ann: TestClient,
  ann_id: Text,
  bob: TestClient,
  bob_id: Text,
  cork: Text,
  nora: Text,
  rose: Text,
}

pub fn start_byrnes() -> Byrnes {
  family = start_family("rita")
  ((ann, ann_id), (bob, bob_id)) = (family.add_relative("ann"), family.add_relative("bob"))
  (cork, nora, rose) =
    (family.add_place("Cork"), family.add_person("Nora"), family.add_person("Rose"))
  made = Byrnes { family, rita: family.restorer, ann, ann_id, bob, bob_id, cork, nora, rose }
  for (person, year) in [(nora, 1900), (rose, 1950)] {
    _ = family.tell(made.rita, born(person, year))
  }

  expect made.ann_knew([nora]).status() == 200
  made
}

pub fn Byrnes.ann_knew(self, take people: List<Text>) -> Reply {
  @family.put_life(@ann, [(@cork, 1945, 1970)], 1945, people)
}

// A picture that's familiar to Ann, who was there for all of its years.
pub fn Byrnes.add_nora_in_cork(self) -> Text {
  picture = @family.add_dated(1955, 1964, [@cork])
  _ = @family.tell(@rita, shows(picture, @nora))
  picture
}

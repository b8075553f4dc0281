// The release that most scenes begin with. Mia manages Shop 4.2, and Tom tests it.
import test_tabs { BrowserTab }
import server/scenarios { TestClient }
import ./people { invited }
import ./releases { Details }
import ./team

pub data Shop { id: Text, mia: TestClient, tom: TestClient, tom_id: Text }

pub fn empty_shop() -> Shop {
  ((mia, _), (tom, tom_id)) = (invited("Mia", :manager), invited("Tom"))
  id = mia.send(Server.releases.start(Details { name: "Shop 4.2" }))
  mia.send(Server.team.add(id, [tom_id]))
  Shop { id, mia, tom, tom_id }
}

// Opens one of the release's screens, such as "/setup".
pub fn Shop.open(self, person: TestClient, screen: Str = "") -> BrowserTab {
  person.open_tab("/releases/{@id}{screen}")
}

// The members who appear in the scenes, and the steps that they take by calling the server.
import time { Date }
import server/scenarios { TestClient }
import ./account
import ./nursery { Entry }
import ./people { invited }
import ./roles { Role }

pub data Actor { client: TestClient, id: Text }

pub fn actor(name: Str, role: Role = :member) -> Actor {
  (client, id) = invited(name, role)
  Actor { client, id }
}

pub fn Actor.days_ago(self, days: Int) -> Date {
  @client.send(Server.account.me()).today.plus_days(-days) else never
}

// Returns the new brood's id.
pub fn Actor.log(self, species_id: Str, from: Actor? = none, days_old: Int = 60) -> Text {
  entry = Entry { species_id, supplier_id: from?.id, hatched_on: @days_ago(days_old) }
  @client.send(Server.nursery.log(entry))
}

// An office that's ready for an evacuation.
import server/scenarios { Reply }
import ./calls { Colleague, current, hire, start_evacuation, tick }
import ./office { Office, open_two_door_office }
import ./replies { statuses_of }

// Bo is in the lobby, and Ann is in the lab with her guest Gus. Cy and Rita are outside.
pub data Drill { office: Office, cy: Colleague, gus: Text }

pub fn set_up_drill() -> Drill {
  office = open_two_door_office()
  (cy, gus) = (hire(office.olive, "cy", "host"), office.issue("gus"))
  expect office.give_badge(cy.id, "cy").status() == 204
  expect office.enter("bo", "front") == "allowed"
  for badge in ["ann", "gus"] { expect office.enter(badge, "north") == "allowed" }
  Drill { office, cy, gus }
}

pub fn start_drill() -> Drill {
  drill = set_up_drill()
  expect start_evacuation(drill.cy.client).status() == 201
  drill
}

pub fn Drill.read(self) -> Reply { @cy.client.get(current) }

pub fn Drill.lines(self) -> List<Text> { statuses_of(@read()) }

// Cy does the ticking.
pub fn Drill.tick_off(self, people: [Text]) {
  for person in people { expect tick(@cy.client, person).status() == 204 }
}

pub fn Drill.all_three(self) -> List<Text> { [@office.ann.id, @office.bo.id, @gus] }

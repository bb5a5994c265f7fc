// The topics that this node advertises or searches for, and the radius of each.
import ./contacts { Contact }
import ./id { Distance, Id, log_distance }
import ./neighbours { Neighbour }
import ./radius { Bounds, Outcome, Radius }

// `contacts` has the nodes within the widest radius, nearest first.
pub type Topic {
  pub readonly name: Text,
  pub readonly id: Id,
  pub readonly contacts: List<Contact>,
} where not contacts.is_empty()
  claim every contact in @contacts { contact.distance == log_distance(contact.node.id, @id) }
  claim every j in 0..@contacts.size {
    every i in 0..j { @contacts[i].distance <= @contacts[j].distance }
  }

// Returns none if no node is within `max_radius` of the topic.
pub fn Topic.of(name: Str, nodes: [Neighbour], max_radius: Distance) -> Topic? {
  claim every node in nodes {
    if log_distance(node.id, Id.of(name)) <= max_radius {
      result is some(topic) and topic.contacts.any(contact => contact.node.id == node.id)
    }
  }

  claim if result is some(topic) {
    topic.id == Id.of(name) and every contact in topic.contacts {
      nodes.has(contact.node) and contact.distance <= max_radius
    }
  }

  id = Id.of(name)
  var contacts = nodes
    .map(node => Contact { node, distance: log_distance(node.id, id) })
    .filter(contact => contact.distance <= max_radius)

  // The whole XOR breaks ties, so that all nodes agree on which are nearest.
  contacts.sort_by(contact => (contact.distance, contact.node.id.xor(id)))
  prove every contact in contacts { contact.distance == log_distance(contact.node.id, id) }
  prove every j in 0..contacts.size {
    every i in 0..j { contacts[i].distance <= contacts[j].distance }
  }

  spec sorted = contacts
  contacts.dedup_by(contact => contact.node.id)
  prove every contact in contacts { sorted.has(contact) }
  if contacts.is_empty() { none } else { Topic { name, id, contacts } }
}

// A topic's searches and registrations share its radius.
pub shared port Radii = Estimates { of, adapt }

pub type Estimates { pub readonly by_topic: Map<Id, Radius> }

pub fn Estimates.new(topics: [Topic], start: Distance, bounds: Bounds) -> Estimates {
  require bounds.low <= start <= bounds.high
  claim every topic in topics { result.by_topic.has(topic.id) }
  claim every id, radius in result.by_topic {
    radius.value == start and radius.bounds == bounds and any topic in topics {
      topic.id == id and radius.nearest == topic.contacts[0].distance
    }
  }

  by_topic =
    Map.of(topics, topic => (topic.id, Radius.new(start, bounds, topic.contacts[0].distance)))
  Estimates { by_topic }
}

pub fn Estimates.of(self, topic: Id) -> Radius {
  @by_topic.get(topic) else panic("every topic gets a radius at the start")
}

pub fn Estimates.adapt(edit self, topic: Id, round: [Outcome]) {
  claim (old @by_topic).get(topic) is some(before) and @by_topic.get(topic) == before.after(round)
  claim every other: Id {
    other == topic or @by_topic.get(other) == (old @by_topic).get(other)
  }

  @by_topic[topic] = @of(topic).after(round)
}

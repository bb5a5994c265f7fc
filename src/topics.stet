// The topics that this node advertises or searches for, and the radius of each.
import ./contacts { Contact }
import ./id { Distance, Id, log_distance, xor_is_one_to_one }
import ./neighbours { Neighbour }
import ./radius { Bounds, Outcome, Radius }

// `contacts` has the nodes within the widest radius, each once, nearest first.
pub type Topic {
  pub readonly name: Text,
  pub readonly id: Id,
  pub readonly contacts: List<Contact>,
} where not contacts.is_empty()
  claim every contact in @contacts { contact.distance == log_distance(contact.node.id, @id) }
  claim @contacts.all_distinct(contact => contact.node.id)
  claim every j in 0..@contacts.size {
    every i in 0..j { @contacts[i].distance <= @contacts[j].distance }
  }

// The whole XOR breaks ties, so that all nodes agree on which are nearest.
fn rank(contact: Contact, topic: Id) -> (Distance, [u64; 4]) {
  (contact.distance, contact.node.id.xor(topic))
}

// Returns none if no node is within `max_radius` of the topic.
pub fn Topic.of(name: Str, nodes: [Neighbour], max_radius: Distance) -> Topic? {
  claim every node in nodes {
    if log_distance(node.id, Id.of(name)) <= max_radius {
      result is some(topic) and topic.contacts.any(contact => contact.node.id == node.id)
    }
  }

  claim if result is some(topic) {
    topic.id == Id.of(name) and every contact in topic.contacts {
      nodes.has(contact.node) and contact.distance <= max_radius
    }
  }

  id = Id.of(name)
  var contacts = nodes
    .map(node => Contact { node, distance: log_distance(node.id, id) })
    .filter(contact => contact.distance <= max_radius)

  contacts.sort_by(contact => rank(contact, id))
  prove every j in 0..contacts.size {
    every i in 0..j { rank(contacts[i], id) <= rank(contacts[j], id) }
  }

  prove every contact in contacts { contact.distance == log_distance(contact.node.id, id) }
  prove every j in 0..contacts.size {
    every i in 0..j { contacts[i].distance <= contacts[j].distance }
  }

  spec sorted = contacts
  contacts.dedup_by(contact => contact.node.id)
  prove every contact in contacts { sorted.has(contact) }
  prove contacts.all_distinct(contact => contact.node.id) by { keeps_each_node_once(sorted, id) }
  if contacts.is_empty() { none } else { Topic { name, id, contacts } }
}

// Sorting puts a node's repeats side by side, so `dedup_by` drops them all.
proof fn keeps_each_node_once(contacts: [Contact], topic: Id) {
  require every contact in contacts { contact.distance == log_distance(contact.node.id, topic) }
  require every j in 0..contacts.size {
    every i in 0..j { rank(contacts[i], topic) <= rank(contacts[j], topic) }
  }

  claim contacts.deduped_by(contact => contact.node.id).all_distinct(contact => contact.node.id)

  if contacts.size < 2 { return }
  last = contacts.size - 1
  keeps_each_node_once(contacts[..last], topic)
  xor_is_one_to_one(contacts[last - 1].node.id, contacts[last].node.id, topic)
  prove every i in 0..last {
    if contacts[i].node.id == contacts[last].node.id {
      rank(contacts[last - 1], topic) == rank(contacts[last], topic)
    }
  }
}

// A topic's searches and registrations share its radius.
pub shared port Radii = Estimates { of, adapt }

pub type Estimates { pub readonly by_topic: Map<Id, Radius> }

pub fn Estimates.new(topics: [Topic], start: Distance, bounds: Bounds) -> Estimates {
  require bounds.low <= start <= bounds.high
  claim every topic in topics { result.by_topic.has(topic.id) }
  claim every id, radius in result.by_topic {
    radius.value == start and radius.bounds == bounds and any topic in topics {
      topic.id == id and radius.nearest == topic.contacts[0].distance
    }
  }

  by_topic =
    Map.of(topics, topic => (topic.id, Radius.new(start, bounds, topic.contacts[0].distance)))
  Estimates { by_topic }
}

pub fn Estimates.of(self, topic: Id) -> Radius {
  @by_topic.get(topic) else panic("every topic gets a radius at the start")
}

pub fn Estimates.adapt(edit self, topic: Id, round: [Outcome]) {
  claim (old @by_topic).get(topic) is some(before) and @by_topic.get(topic) == before.after(round)
  claim every other: Id {
    other == topic or @by_topic.get(other) == (old @by_topic).get(other)
  }

  @by_topic[topic] = @of(topic).after(round)
}

// The list of updated, partial, unseen and workshop bikes.
import ./fleet { Fleet }
import ./rollout { Standing }

pub type Outcome = updated | partial | unseen | workshop

pub fn outcome_of(bikes: Fleet, bike: Str) -> Outcome {
  claim (result is :updated) == (bikes.sightings.get(bike)?.stage == :updated)
  claim (result is :unseen) == not bikes.sightings.has(bike)
  claim (result is :workshop) == (bikes.sightings.get(bike)?.stage is some(:workshop(_)))

  sighting = bikes.sightings.get(bike) else return :unseen
  match sighting.stage {
    :updated => :updated
    :copying(_) | :copied | :installing => :partial
    :workshop(_) => :workshop
  }
}

pub fn bikes_with(bikes: Fleet, outcome: Outcome) -> List<Text> {
  // Each bike of the fleet is listed once, under its own outcome, and no other bike is listed.
  claim every bike: Text {
    result.count(listed => listed == bike)
      == if bikes.ledger.members.has(bike) and outcome_of(bikes, bike) == outcome { 1 } else { 0 }
  }

  bikes.ledger.members.keys().filter(bike => outcome_of(bikes, bike) == outcome)
}

fn describe(bikes: Fleet, bike: Str) -> Text {
  sighting = bikes.sightings.get(bike) else return bike
  progress: Text = match sighting.stage {
    :updated => return bike
    :copying(count) => "{count} of {bikes.image.chunk_count} chunks"
    :copied => "all chunks, but not installed"
    :installing => "installing, but not known to have finished"
    :workshop(fault) => fault.text
  }

  "{bike}: {progress}, last at {sighting.station}"
}

pub fn final_list(bikes: Fleet, standing: Standing? = none) -> Text {
  var text = ""
  for outcome in Outcome.all {
    listed = bikes_with(bikes, outcome)
    text.add("{outcome.name} ({listed.size})\n")
    for bike in listed { text.add("  {describe(bikes, bike)}\n") }
  }

  if standing is some(line) { text.add("{line}\n") }
  text
}

// The revellers. They travel in parties, and a party is always flung together.
import ./lines { Line }

pub type Costume = party_hat | top_hat | cap | crown | ears | feelers | horn

// `line` is the one that the party wants, and so the tower that it rides in.
pub data Party { name: Text, riders: Int, costume: Costume, line: Line } where riders > 0

// The parties that want a line, in the order that they board.
pub fn parties_for(line: Line) -> List<Party> {
  cast(line).map(((name, riders, costume)) => Party { name, riders, costume, line })
}

fn cast(line: Line) -> List<(Text, Int, Costume)> {
  match line {
    :raspberry => [
      ("the mermaids", 3, :crown),
      ("the lifeguards", 4, :cap),
      ("the beach donkeys", 3, :ears),
      ("the pirates", 4, :top_hat),
      ("the lobsters", 3, :feelers),
      ("Punch and Judy", 2, :party_hat),
    ]
    :blueberry => [
      ("the cabin crew", 4, :cap),
      ("the newlyweds", 2, :top_hat),
      ("the hen party", 4, :crown),
      ("the skydivers", 3, :cap),
      ("the bumblebees", 4, :feelers),
      ("the tourists", 3, :party_hat),
    ]
    :lemon => [
      ("the brass band", 6, :horn),
      ("the majorettes", 3, :top_hat),
      ("the tango club", 2, :crown),
      ("the other brass band", 5, :horn),
      ("the jazz cats", 3, :ears),
      ("the barbershop quartet", 4, :top_hat),
    ]
    :grape => [
      ("the Martians", 4, :feelers),
      ("the wizards", 3, :party_hat),
      ("the night owls", 3, :ears),
      ("the astronauts", 3, :cap),
      ("the moon rabbits", 4, :ears),
      ("the three kings", 3, :crown),
    ]
    :mint => [
      ("the penguins", 4, :top_hat),
      ("the three bears", 3, :ears),
      ("the zookeepers", 2, :cap),
      ("the stick insects", 4, :feelers),
      ("the party animals", 3, :party_hat),
      ("the pantomime zebra", 2, :ears),
    ]
  }
}

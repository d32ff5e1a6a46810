// Who the neighbors are, and what they say. Each of them keeps to its habit when it talks, which is
// a clue for a player who listens.
import ./neighbors { Neighbor }
import ./season { Season }

pub type Cue = waiting | offering | thinking | pleased | beaten | level

pub fn cue_for(season: Season) -> Cue {
  match season.phase {
    :fencing => :waiting
    :choosing(_) => :offering
    :spelling(_, _) => :thinking
    :revealed(round) => reaction(round.lead())
    :over => reaction(season.lead())
  }
}

fn reaction(your_lead: Int) -> Cue {
  if your_lead < 0 { :pleased } else if your_lead > 0 { :beaten } else { :level }
}

pub table introduction(neighbor: Neighbor) -> Str {
  :pip     => "Six and three quarters, and top of the class."
  :captain => "Retired from the sea, but still gives orders."
  :bella   => "A soprano, who loves to hold a last note."
  :odile   => "A poet, who works on a very old typewriter."
  :ames    => "A librarian, who is reading the dictionary."
  :quince  => "A professor, whose lectures always overrun."
}

pub table remark(neighbor: Neighbor, cue: Cue) -> Str {
  :pip     | :waiting  => "You cut it, and I get to pick!"
  :pip     | :offering => "I made it! Now you pick a side."
  :pip     | :thinking => "This side is mine. Now find a word!"
  :pip     | :pleased  => "Ha! I win, I win, I win!"
  :pip     | :beaten   => "No fair. Your turn to lose next time."
  :pip     | :level    => "Hey, we got the same!"
  :captain | :waiting  => "Run that rig from stem to stern!"
  :captain | :offering => "That is the cut. Pick, and be swift!"
  :captain | :thinking => "Right! All hands to work."
  :captain | :pleased  => "Ha! Grog for all hands!"
  :captain | :beaten   => "Blast! I am sunk."
  :captain | :level    => "Neck and neck!"
  :bella   | :waiting  => "Divide the stage, amore!"
  :bella   | :offering => "Voila! Choose a side, amore."
  :bella   | :thinking => "Silence, please. We compose!"
  :bella   | :pleased  => "Brava, Bella! Encore!"
  :bella   | :beaten   => "Mamma mia! The shame!"
  :bella   | :level    => "A tie? We are a duo!"
  :odile   | :waiting  => "Cut our lawn in two, mon ami."
  :odile   | :offering => "Two parts, both fair. Which is yours?"
  :odile   | :thinking => "Now hush. I must think of a word."
  :odile   | :pleased  => "Ah, a small work of art."
  :odile   | :beaten   => "Alas! You win, and I shall sulk."
  :odile   | :level    => "A draw. How charming."
  :ames    | :waiting  => "Erect a fence. Be exact, and fair."
  :ames    | :offering => "An equitable boundary. Choose carefully."
  :ames    | :thinking => "Concentrate, and don't chatter."
  :ames    | :pleased  => "Competently done, Ames."
  :ames    | :beaten   => "Bother. Clever, but annoying."
  :ames    | :level    => "A dead draw. Curious."
  :quince  | :waiting  => "Kindly bisect these grounds, neighbor."
  :quince  | :offering => "Behold, perfect symmetry. Choose wisely."
  :quince  | :thinking => "Commence spelling, whenever convenient."
  :quince  | :pleased  => "Entirely predictable, really."
  :quince  | :beaten   => "Preposterous! Utterly preposterous!"
  :quince  | :level    => "Equal scores? Astonishing."
}

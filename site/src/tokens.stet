// Each seat's guests are one kind of animal, so that nobody has to tell them apart by color.
import icons { Icon }
import ../../share/house_rules { Seat }

pub table animal(seat: Seat) -> Str {
  0    => "cat"
  1    => "bird"
  2    => "rabbit"
  3    => "turtle"
  4    => "dog"
  else => "snail"
}

pub view Token(seat: Seat, ...span) {
  <span class="token seat-{seat}" aria-hidden="true" ...>
    match seat {
      0 => <Icon name={icons.cat}/>
      1 => <Icon name={icons.bird}/>
      2 => <Icon name={icons.rabbit}/>
      3 => <Icon name={icons.turtle}/>
      4 => <Icon name={icons.dog}/>
      else => <Icon name={icons.snail}/>
    }
  </span>
}

import icons { Icon }
import ../rules/moves { Move }

pub view MoveIcon(move: Move) {
  match move {
    :step => <Icon name={icons.arrow_big_up}/>
    :back => <Icon name={icons.arrow_big_down}/>
    :left => <Icon name={icons.corner_up_left}/>
    :right => <Icon name={icons.corner_up_right}/>
    :hop => <Icon name={icons.rabbit}/>
    :twirl => <Icon name={icons.tornado}/>
    :clap => <Icon name={icons.hand}/>
    :wait => <Icon name={icons.hourglass}/>
  }
}

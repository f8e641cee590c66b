import icons { Icon }
import ../../share/work { Area }

pub view AreaIcon(area: Area) {
  match area {
    :household => <Icon name={icons.cooking_pot}/>
    :care => <Icon name={icons.hand_heart}/>
    :business => <Icon name={icons.store}/>
    :land => <Icon name={icons.shovel}/>
    :organizing => <Icon name={icons.clipboard_list}/>
  }
}

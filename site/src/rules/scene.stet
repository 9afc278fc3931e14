// What a round is played in, and for.
import ./arrangement { Arrangement }
import ./displays { Display, Role }
import ./room { Prop }

pub data Scene { display: Display, furniture: Arrangement }

pub fn Scene.usual(display: Display) -> Scene {
  Scene { display, furniture: Arrangement.usual(display) }
}

pub fn Scene.sunday(furniture: Arrangement) -> Scene { Scene { display: :after_hours, furniture } }

pub fn Scene.props(self) -> List<Prop> { @furniture.props }
pub fn Scene.roles(self) -> List<Role> { @display.roles() }
pub fn Scene.is_free_play(self) -> Bool { @display.is_free_play() }

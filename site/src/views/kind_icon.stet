import icons { Icon }
import ../rules/team { Kind }

pub view KindIcon(kind: Kind) {
  match kind {
    :meeting => <Icon name={icons.calendar_clock}/>
    :chat => <Icon name={icons.message_circle}/>
    :note => <Icon name={icons.mail}/>
  }
}

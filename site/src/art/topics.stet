// The badge that stands for each topic of conversation.
import icons { Icon }
import ../rules/neighbors { Topic }

pub table topic_color(topic: Topic) -> Literal {
  :football  => "#21803f"
  :wrestling => "#bd3424"
  :music     => "#8139ad"
  :cooking   => "#b86206"
  :sea       => "#1472b0"
  :politics  => "#4b4a58"
}

pub fn topic_icon(topic: Topic) -> icons.Drawing {
  match topic {
    :football => icons.volleyball
    :wrestling => icons.biceps_flexed
    :music => icons.music
    :cooking => icons.cooking_pot
    :sea => icons.sailboat
    :politics => icons.landmark
  }
}

pub view TopicBadge(topic: Topic) {
  <span
    class="topic"
    role="img"
    aria-label={topic.label}
    style.background-color={topic_color(topic)}
  >
    <Icon name={topic_icon(topic)}/>
  </span>
}

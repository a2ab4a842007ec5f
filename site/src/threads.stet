// The threads over the centipede's back. Each points from a foot to one that waits for it.
import ./answer { is_idle }
import ./layout { body_y, foot_x, loose_thread_path, thread_path }
import ./pen
import ./session
import ./timing { Foot }

pub view Threads() {
  for foot in 0..session.feet { <Arrowhead foot={foot}/> }
  for link in session.threads key (link.leader, link.follower) {
    <path
      class="thread foot-{link.leader}"
      class.idle={is_idle(session.threads, link)}
      d={thread_path(link)}
      marker-end="url(#arrowhead-{link.leader})"
    />
  }
  if pen.picked is some(foot) {
    <circle class="picked" cx={foot_x(foot)} cy={body_y(foot)} r="27"/>
  }
  if pen.drag is some(drag) and drag.to is some(point) {
    <path class="loose" d={loose_thread_path(drag.from, point)}/>
  }
}

view Arrowhead(foot: Foot) {
  <marker
    id="arrowhead-{foot}"
    viewBox="0 0 10 10"
    refX="6"
    refY="5"
    markerWidth="4"
    markerHeight="4"
    orient="auto"
  >
    <path d="M0 0 L10 5 L0 10 Z" class="arrowhead foot-{foot}"/>
  </marker>
}

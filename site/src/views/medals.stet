// The medals that have been earned in one challenge.
import icons { Icon }
import ../challenge_attempt { ChallengeAttempt }

pub view Medals(standing: ChallengeAttempt) {
  <ul class="medals" aria-label="Medals">
    if standing.medal == :no_medal { <li class="muted">{standing.medal.label}</li> }
    for medal in challenge_attempt.medals if standing.has(medal) {
      <li class={medal.name}>
        <Icon name={icons.medal}/>
        <span>
          {medal.label}if standing.is_hinted(medal) { " "<small>"hinted"</small> }
        </span>
      </li>
    }
  </ul>
}

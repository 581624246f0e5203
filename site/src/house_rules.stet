// The co-op's rules in brief, for members and for those who are about to be.
import icons { Icon }

pub view HouseRules() {
  <ul class="house-rules">
    <li>
      <Icon name={icons.calendar_days}/>
      "You owe one shift every four weeks. Each shift that you work settles the oldest one owed."
    </li>
    <li>
      <Icon name={icons.hourglass}/>
      "If you fall behind, you have two weeks to work or book a makeup, and can shop meanwhile."
    </li>
    <li>
      <Icon name={icons.shield_check}/>
      "Book by your deadline and you won't be suspended, even if the shift comes after it."
    </li>
    <li>
      <Icon name={icons.hand_heart}/>
      "Some places are kept for makeups. They go first to whoever is nearest suspension."
    </li>
  </ul>
}

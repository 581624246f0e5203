// Where whoever is on the door checks that a member may shop.
import icons { Icon }
import ../../share/limits { most_matches }
import ../../src/door { Shopper }
import ./layout { Shell }

view DoorScreen(edit search: Text = "") at "/door" in Shell {
  live found = await Server.door.look_up(@search)

  <title>"Door"</title>
  <hgroup>
    <h1>"At the door"</h1>
    <p>"Check that a member may shop today."</p>
  </hgroup>
  <input
    class="look-up"
    type="search"
    aria-label="Name or member number"
    placeholder="Name or member number"
    autocomplete="off"
    value={edit @search}
    autofocus
  />
  if not @search.is_blank() {
    if @found.is_empty() { <p class="empty">"No current member matches that."</p> }
    <ul class="shoppers" aria-live="polite">
      for shopper in @found { <ShopperCard shopper={shopper}/> }
    </ul>
    if @found.size == most_matches {
      <p class="muted">"There may be others. Keep typing to find them."</p>
    }
  }
}

view ShopperCard(shopper: Shopper) {
  <li class={if shopper.may_shop { "success-tint" } else { "danger-tint" }}>
    <div><b>{shopper.name}</b><small>"Member #{shopper.number}"</small></div>
    <strong>
      if shopper.may_shop {
        <Icon name={icons.shopping_basket}/>"May shop"
      } else {
        <Icon name={icons.ban}/>"May not shop"
      }
    </strong>
  </li>
}

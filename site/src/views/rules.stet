pub view Rules() {
  <section class="rules">
    <h2>"How the shares are decided"</h2>
    <ol>
      <li>
        <h3>"Minimums come first"</h3>
        <p>"Every instance starts with the least that it can run on."</p>
      </li>
      <li>
        <h3>"Room is kept for one deployment"</h3>
        <p>
          "Enough is always held back for any one service to run double. If the minimums and that "
          "room don't fit, nobody is given a share."
        </p>
      </li>
      <li>
        <h3>"Everyone rises together"</h3>
        <p>
          "The waterline goes up by one connection per instance at a time. A service joins in when "
          "the water passes its minimum, and stops when it has what it would like."
        </p>
      </li>
      <li>
        <h3>"Ties go to the fewest instances"</h3>
        <p>
          "When there isn't enough to raise everyone once more, services with fewer instances go "
          "first. Those with equally many rise together or not at all, and larger ones wait for them. "
          "Names and places in the list never count."
        </p>
      </li>
      <li>
        <h3>"Nobody jumps the line"</h3>
        <p>
          "At the first step that doesn't fit, the rest stays spare. So no service rises more than "
          "one above the waterline, and raising the limit never shrinks a pool."
        </p>
      </li>
    </ol>
  </section>
}

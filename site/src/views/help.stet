import widgets/shortcuts
import ../keys
import ./popup { Popup }

pub view Help(on.close) {
  <Popup title="How to raise a dragon" on.close={on.close()}>
    <div class="help">
      <section>
        <h3>"Roll"</h3>
        <p>
          "You have ten days, and four rolls a day. Click a tile, drag the egg or use the arrows. "
          "Each roll tips the egg a quarter turn, and the badge on a tile shows which organ would "
          "land underneath. Roll back along today's trail, and you get those rolls back."
        </p>
      </section>
      <section>
        <h3>"Rest"</h3>
        <p>
          "At night, a vent gives its number in heat to the side that's down, and lava gives 1 to "
          "each side that faces it. A geyser gives 3 on every other night, and sleeps in between. "
          "The number that the egg covers is shown beside it. "
          "An organ takes heat only on its own growth days. Heat makes it bigger, except that "
          "scales turn from white to green, red and gold."
        </p>
      </section>
      <section>
        <h3>"Hatch"</h3>
        <p>
          "To fly, a dragon needs two full-grown wings or two enormous ones, and a tail that got "
          "some heat. Only enormous wings can lift enormous horns. It walks if a wing is tiny, or "
          "if one is small and the other enormous. Any other dragon glides."
        </p>
      </section>
      <section>
        <h3>"Look ahead"</h3>
        <p>
          "The outlook gives the most wishes that one dragon from this egg can still grant. "
          "Only a night can lower it, and never a roll. A wish that no way of playing on can grant "
          "is dimmed, and names the night that lost it. Once all three can't come true together, "
          "you can go back to the last morning when they could. That loses the rolls and nights "
          "since then, so you're asked first."
        </p>
      </section>
      <section>
        <h3>"Ask the mother"</h3>
        <p>
          "She shows today's route, and the organ that would be underneath at its end. It may "
          "begin by rolling back. Of the routes that keep the outlook as it is, she picks the one "
          "that gives the most heat tonight, and then the shortest. Do as she says each day, and "
          "that many wishes come true. Stars count the same with her help. She can't be asked on "
          "hatching day, or once no wish can come true."
        </p>
      </section>
      <section>
        <h3>"Try again"</h3>
        <p>
          "If a dragon missed a wish, its page lets you try again from the last morning when all "
          "three could come true together. You get its egg as it was then, in its own nest, even "
          "if the dragon is a friend's. Your roost stays as it is until that egg hatches. If "
          "you're raising another egg in that nest, you're asked before it's replaced."
        </p>
      </section>
      <section>
        <h3>"Keys"</h3>
        <shortcuts.Sheet commands={keys.commands}/>
      </section>
    </div>
  </Popup>
}

// What the figures take for granted, for someone who means to rely on them.

pub view Method() {
  <footer>
    <div>
      <h3>"The height"</h3>
      <p>
        "It's the level distance × (tan top − tan base), to the nearest centimeter. The tree is taken to stand upright, with its top straight above its base."
      </p>
    </div>
    <div>
      <h3>"The stem"</h3>
      <p>
        "It's round and straight, and narrows by the taper from its girth at 1.3 m. In the crown it narrows to a point, so enter a crown of 0 for a broken top. The drawings make it thicker than it is."
      </p>
    </div>
    <div>
      <h3>"The logs"</h3>
      <p>
        "Diameters and volumes are rounded down, and trim isn't counted as usable. Rot at the foot is counted as stump. Nothing is taken off for bark, sweep or other rot. If the mill measures under the bark, enter the girth under the bark."
      </p>
    </div>
  </footer>
}

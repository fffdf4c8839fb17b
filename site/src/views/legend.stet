// A short key to the picture, which goes below the toolbar.
import ../rules/ripening { Stage }

pub view Legend() {
  <ul aria-label="Key">
    <li>
      for stage in Stage.all {
        <span class="entry"><i class="stage {stage.name}">{stage.letter}</i>{stage.name}</span>
      }
    </li>
    <li>"Tags: now, then the next three mornings"</li>
    <li><span class="entry"><i class="gas"></i>"gas"</span></li>
    <li><span class="entry"><i class="shutter"></i>"shutter (press it)"</span></li>
  </ul>
}

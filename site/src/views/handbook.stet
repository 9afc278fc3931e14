// The rules, the keys and every pose, with a tick on those that the player has struck.
import widgets/dialog
import widgets/shortcuts
import ../art/sketch { Sketch }
import ../rules/poses { Pose }
import ../rules/remarks
import ../rules/round { stock }
import ../state/commands
import ../state/progress

pub view Handbook(on.close) {
  <dialog.Dialog class="handbook" aria-label="The dresser's handbook" on.close={on.close()}>
    <div class="top">
      <h2>"The dresser's handbook"</h2>
      <button on.click={on.close()}>"Close"</button>
    </div>
    <p>
      "Grab a mannequin by any limb, drag into the window and let go. How you hold it and which "
      "way it faces decide how it lands. Fill half the roles for one star, and all of them for "
      "two. For three, take back your misses as you go, so that no spare figure is left. Click "
      "or tap a figure to pick which, though one that another needs has to stay. The clock starts "
      "at your first grab, and stops while you read this."
    </p>
    <h3>
      "You've struck {Pose.all.count(pose => progress.has_struck(pose))} of {Pose.all.size} poses"
    </h3>
    <ul>
      for pose in Pose.all {
        <li class.struck={progress.has_struck(pose)}>
          <Sketch class="sketch" pose={pose} outfit={Int(pose) % stock}/>
          <div>
            <h4>
              {pose.label} if progress.has_struck(pose) { " ✓" }
            </h4>
            <p>{pose.needs().join(" · ")}</p>
            <p class="tip">{remarks.tip(pose)}</p>
          </div>
        </li>
      }
    </ul>
    <h3>"Keys"</h3>
    <shortcuts.Sheet class="keys" commands={commands.all}/>
  </dialog.Dialog>
}

import ../parts/field { Query }
import ../rules/joint { Joint }
import ./draft { query_for }

// Takes a form's query away once the joint would no longer give it. This draws nothing.
pub view DropStaleQuery(joint: Joint, edit query: Query?) {
  task try_again {
    restart on joint

    asked = @query else return
    refused = asked.refused else return
    if refused.refusal(joint).map(it => query_for(refused, it, joint.tray)) != asked {
      @query = none
    }
  }
}

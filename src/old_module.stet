// Calls the old Python module, legacy/heatmap_cluster.py. old_module.py answers the port.
import glue
import tasks
import ./tree { Join, Tree }

pub port OldModule {
  // There's no time limit, since a whole genome takes minutes.
  cluster_and_order(rows: [List<F64>], unscaled: [List<F64>]?) readonly within forever
    -> ok(List<Join>) | failed(glue.LibraryError)
}

pub type Problem = failed(Text) | stopped | no_answer | not_a_tree

Problem is Shown {
  fn text(self) -> Text {
    match self {
      :failed(reason) => "the Python module failed: {reason}"
      :stopped => "the Python module was stopped, perhaps because memory ran out"
      :no_answer => "the Python module didn't answer"
      :not_a_tree =>
        "the Python module's answer isn't a tree of the table's rows, with rising heights"
    }
  }
}

// The tree of the rows, with its branches ordered by their averages. Scaled rows all average zero,
// so the averages of the unscaled ones are used instead.
pub fn tree_of(rows: [List<F64>], unscaled: [List<F64>]? = none) -> Tree {
  claim if succeeds { result.row_count() == rows.size }

  // It's the very tree that Python gave for these rows.
  claim if succeeds {
    any OldModule.cluster_and_order(sent_rows, sent_unscaled) returned answer {
      identical(sent_rows, rows)
        and identical(sent_unscaled, unscaled)
        and answer is :ok(joins)
        and identical(result.joins, joins)
    }
  }

  claim OldModule.cluster_and_order.calls.size <= 1
  claim OldModule.cluster_and_order.calls.size == 1 or fails Problem.stopped

  // If Python's process is killed, the call doesn't answer but panics.
  outcome = tasks.isolated(
    () => OldModule.cluster_and_order(rows, unscaled)
  ) catch tasks.StopReport(_) {
    fail Problem.stopped
  }

  joins = match outcome {
    :ok(joins) => joins
    :failed(error) => fail Problem.failed(error.message)
    :timed_out | :canceled | :malformed => fail Problem.no_answer
  }

  if joins.size + 1 != rows.size { fail Problem.not_a_tree }
  Tree.of(joins) else fail Problem.not_a_tree
}

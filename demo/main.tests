import system { FakeLog, FakeStdout }

test "the fragment can't be placed exactly, but belongs with Dublin and Exeter" {
  var stdout = FakeStdout.new()
  code = with Console = edit stdout, Log = FakeLog.new() { main() }
  expect code == 0
  expect stdout.out.utf8_lossy().trim_end() == """
    3 trees cost 16 (all_best_trees):
      (Abbey,Bristol,(Cairo,(Fragment,(Dublin,Exeter))));
      (Abbey,Bristol,(Cairo,(Exeter,(Dublin,Fragment))));
      (Abbey,Bristol,(Cairo,(Dublin,(Exeter,Fragment))));

    They all group:
      Dublin, Exeter, Fragment
      Cairo, Dublin, Exeter, Fragment

    The first tree, with its changes:
    #9
    ├─ Abbey
    ├─ Bristol   spelling: soote → swete (1), bird: lark → lard (1)
    └─ #8   month: April → May (3), title: none → short (1)
       ├─ Cairo
       └─ #7   last verse: kept → lost (5), bird: lark → wren (3)
          ├─ Fragment
          └─ #6
             ├─ Dublin   title: short → long (1)
             └─ Exeter   spelling: soote → swete (1)

    The source of Dublin and Exeter, #6, probably had:
      spelling: soote
      month: May
      last verse: lost
      bird: wren
      title: short
    """
}

// Something that's wrong with a rulebook. An earlier line may be bad too. Lines count from 1.
pub data BadRule { line: Size, message: Text }

BadRule is Shown {
  fn text(self) -> Text { "line {@line}: {@message}" }
}

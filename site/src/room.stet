// Unseen copies of all that some words might say. Put in the same cell of a grid as those words,
// they keep its size the same, in any font, so that the controls around it stay where they are.

pub view Room(sentences: [Text], ...div) {
  <div ...>
    for sentence in sentences { <p data-words={sentence}></p> }
  </div>
}

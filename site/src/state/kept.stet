// An answer that's kept with its question, so that it's gone as soon as the question changes.

pub data Kept<Q, A> { question: Q, answer: A }

pub fn Kept.answer_to<Q: Equal, A>(self, asked: Q?) -> read A? {
  claim (result is not none) == (asked == @question)

  if asked == @question { @answer } else { none }
}

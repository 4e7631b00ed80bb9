// Picks out the words of a line that may be IDs.
import ./hints { Hint }
import ./normal_form { NormalForm }
import ./survey { Survey }
import ./tables { Tables }
import ./words { Word }

// `word` is in the real line. `table_index` is the table that its label, or the key of its list,
// names. Only a word with no table has hints.
pub data Mention { word: Word, id: [u8], table_index: Size?, hints: List<Hint> }

pub fn find(tables: Tables, text: [u8]) -> List<Mention> {
  spec all = words.split(text)
  spec view = NormalForm(tables, text)
  spec known = Survey(tables, view.text, view.words)

  claim every mention in result { words.is_whole(text, mention.word) and all.has(mention.word) }
  claim every mention in result { mention.id == text[mention.word.start..mention.word.end] }
  claim are_in_order(result)
  claim every index, word in view.sources {
    every mention in result {
      if mention.word == word {
        known.allows(
          mention.id,
          mention.table_index,
          index,
          known.labelling.own_label(index, tables),
        )
      }
    }
  }

  // Every mention is one of those words.
  claim every mention in result { view.sources.has(mention.word) }

  // A number with a table's label is only left out as a date, a count or an amount.
  claim every index, word in view.sources {
    if known.is_plainly_id(index, known.labelling.own_label(index, tables)) {
      any mention in result { mention.word == word }
    }
  }

  form = NormalForm(tables, text)
  survey = Survey(tables, form.text, form.words)
  labelling = survey.labelling
  var found = List<Mention>()
  for index, meaning in survey.meanings(tables) {
    invariant every mention in found {
      any at in 0..index {
        mention.word == form.sources[at]
          and mention.id == text[mention.word.start..mention.word.end]
          and survey.allows(mention.id, mention.table_index, at, labelling.own_label(at, tables))
      }
    }

    invariant every at in 0..index {
      if survey.is_plainly_id(at, labelling.own_label(at, tables)) {
        any mention in found { mention.word == form.sources[at] }
      }
    }

    if meaning is some(:not_an_id) { continue }
    word = form.real_word(index, text) else continue
    found.push(Mention {
      word,
      id: word.in_text(text),
      table_index: if meaning is some(:id_in(table_index)) { table_index } else { none },
      hints: if meaning is none {
        hints.around(index, labelling, survey.roles, tables)
      } else {
        []
      },
    })
  }

  found
}

pub spec fn are_in_order(line: [Mention]) -> Bool {
  every at in 0..line.size, later in at + 1..line.size {
    line[at].word.end < line[later].word.start
  }
}

// The controls that match codes and take them out, which several screens use.
import icons { Icon }
import ../reading/columns { Field }
import ../reading/entry { Entry }
import ../reading/pairs { read_pair }
import ../store
import ./recording { CodeField }
import ./words

// One security's codes, each with its own name and a button that takes it out.
pub view Codes(codes: List<Text>) {
  <ul class="codes">
    for code in codes {
      <li>
        <span>{code}</span>
        if store.names.get(code) is some(name) { <small>{name}</small> }
        <button
          class="ghost icon small"
          aria-label="Take out {code}"
          data-tip="Take out {code}"
          on.click={store.take_out(code)}
        >
          <Icon name={icons.unlink}/>
        </button>
      </li>
    }
  </ul>
}

// Asks for the code to match with `holding`, or for both codes if there's none.
pub view MatchForm(holding: Text? = none, on.join) {
  var texts = Map<Field, Text>()
  var problem = ""

  live codes = store.fund.codes()
  live others = @codes.filter(code => store.naming.head(code) != holding)

  fn join() {
    var entry = Entry { texts: @texts }
    if holding is some(code) { entry.texts[:code] = code }
    pair = read_pair(entry) catch e {
      @problem = e.message
      return
    }

    if store.naming.are_one(pair.0, pair.1) {
      @problem = "Those are one holding already."
      return
    }

    store.join([pair]) catch clash {
      @problem = words.clash(clash)
      return
    }

    @texts = Map()
    on.join()
  }

  <form class="match" on.submit={join()} on.input={@problem = ""}>
    if holding is none {
      <CodeField field={:code} codes={@codes} texts={edit @texts}/>
    }
    <CodeField field={:other_code} codes={@others} texts={edit @texts}/>
    <button class.primary={holding is none}>"Match"</button>
    if not @problem.is_empty() { <p class="alert danger" role="alert">{@problem}</p> }
  </form>
}

// What the buses' cards and the patrol's have in common.
import icons { Icon }

pub view Cards(name: Literal, title: Str, children: view()) {
  <section aria-labelledby="{name}-title">
    <header class="panel-title"><h2 id="{name}-title">{title}</h2></header>
    <ul>children()</ul>
  </section>
}

pub view Card(is_in_trouble: Bool, children: view(), ...li) {
  <li class.trouble={is_in_trouble} ...>children()</li>
}

// The button's attributes and handlers are those of the pencil, which opens a form.
pub view Heading(plate: Str, title: Str, aside: Str, doing: Str, ...button) {
  <header>
    <span class="plate" aria-hidden="true">{plate}</span>
    <div>
      <h3>{title}<small>" {aside}"</small></h3>
      <p class="doing">{doing}</p>
    </div>
    <button class="small icon" ...><Icon name={icons.pencil}/></button>
  </header>
}

pub view Remark(text: Str, is_news: Bool = false, ...p) {
  <p class="remark" class.news={is_news} ...>{text}</p>
}

// One that the console proposes is in its vehicle's color.
pub view CardButton(is_proposed: Bool = true, children: view(), ...button) {
  <button class="small" class.accept={is_proposed} ...>children()</button>
}

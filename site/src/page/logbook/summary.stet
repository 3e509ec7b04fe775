// The logbook's headline.
import ../../rules/headline { Figure, Headline }
import ../../rules/logbook { Logbook }
import ../state

pub view Summary(book: Logbook) {
  live now = Headline(book)

  <div class="headline">
    <p class="period">
      <b>{@now.period()}</b>
      if book.weeks < state.period { <small>"Only {book.weeks} weeks have finished."</small> }
    </p>
    <dl>
      for figure in Figure.all {
        <div class="figure-{figure.name}"><dt>{figure.title}</dt><dd>{@now.show(figure)}</dd></div>
      }
    </dl>
  </div>
}

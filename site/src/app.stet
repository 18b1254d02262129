// Chimes from One Pipe: grow a set of wind chimes, hear it, and get a plan to cut and hang it.
import widgets/toasts
import ./bench
import ./views/pipe_form { PipeForm }
import ./views/tube_table { TubeTable }

view Page() {
  <main>
    <div class="workshop">
      <PipeForm/>
      if bench.chime is some(chime) { <section><TubeTable chime={chime}/></section> }
    </div>
    <toasts.ToastList/>
  </main>
}

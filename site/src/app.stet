// Chimes from One Pipe: grow a set of wind chimes, hear it, and get a plan to cut and hang it.
import widgets/toasts
import ./bench
import ./views/cutting_plan { CuttingPlan }
import ./views/pipe_form { PipeForm }

view Page() {
  <main>
    <div class="workshop">
      <PipeForm/>
      if bench.grown is some(cuts) and bench.chime is some(chime) {
        <CuttingPlan cuts={cuts} chime={chime}/>
      }
    </div>
    <toasts.ToastList/>
  </main>
}

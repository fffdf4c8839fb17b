import ./art/scene { Scene }
import ./rules/diary { Diary }
import ./rules/outlook

live depot = Diary {}.replay().depot

view Page() {
  <main class="flow">
    <h1>"Bananas by Bicycle"</h1>
    <Scene depot={@depot} air={outlook.tonight(@depot).air}/>
  </main>
}

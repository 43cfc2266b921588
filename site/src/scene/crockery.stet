// The drawings of the dishes and of the rack that they stand in.
import ../felt { Coloured }
import ../rules/dish { Dish }
import ./geometry { bottom_shelf, top_shelf }

table body(dish: Dish) -> Str {
  :colander => "M-60-76 C-62-40-50-14-25-8 L-30 0 H30 L25-8 C50-14 62-40 60-76 C40-90-40-90-60-76Z"
  :saucer   => "M-63-34 C-60-66 60-66 63-34 C60-16 40-8 22-6 L24 0 H-24 L-22-6 C-40-8-60-16-63-34Z"
  :teapot   => "M-27-84 C-40-76-46-64-48-52 C-58-54-54-76-62-84 L-77-80 C-68-66-76-28-48-22 C-44-10-38-4-30 0 H30 C58-16 58-66 27-84 C16-92-16-92-27-84Z"
  :mug      => "M-41-82 L-39-10 Q-38 0-27 0 H27 Q38 0 39-10 L41-82 C30-95-30-95-41-82Z"
  :plate    => "M0-118 C78-117 80-1 0 0 C-80-1-78-117 0-118Z"
  :ladle    => "M-50-54 C-52 17 52 17 50-54 C36-68-36-68-50-54Z"
}

table handles(dish: Dish) -> Str {
  :colander         => "M-59-66 C-78-70-77-46-57-48 M59-66 C78-70 77-46 57-48"
  :teapot           => "M42-68 C80-82 78-22 46-26"
  :mug              => "M41-68 C74-74 72-20 40-24"
  :ladle            => "M45-54 L55-122 C58-138 76-134 73-119"
  :saucer or :plate => ""
}

// The part that's left white: the opening of a hollow dish, or the well of a flat one.
table inside(dish: Dish) -> Str {
  :colander => "M-60-76 C-40-90 40-90 60-76 C40-64-40-64-60-76Z"
  :saucer   => "M-37-35 C-35-56 35-56 37-35 C35-13-35-13-37-35Z"
  :teapot   => "M-27-84 C-16-92 16-92 27-84 C16-74-16-74-27-84Z"
  :mug      => "M-41-82 C-30-95 30-95 41-82 C30-70-30-70-41-82Z"
  :plate    => "M0-96 C49-95 50-23 0-22 C-50-23-49-95 0-96Z"
  :ladle    => "M-50-54 C-36-68 36-68 50-54 C36-43-36-43-50-54Z"
}

// The colander's holes, and the patterns on the rest.
table dabs(dish: Dish) -> Str {
  :colander => "M-46-57h0 M-32-54h0 M-40-42h0 M-29-29h0 M-16-18h0 M0-15h0 M16-18h0 M29-29h0 M40-42h0 M32-54h0 M46-57h0"
  :saucer   => "M-50-38 v6 M50-38 v6"
  :teapot   => "M-30-16 q7 7 15 2 q8 7 15 1 q8 6 15-1 q8 5 15-2"
  :mug      => "M-29-14 l10-6 9 7 10-7 10 7 9-7 10 6"
  :plate    => "M0-107h0 M24-101h0 M42-83h0 M48-59h0 M42-35h0 M24-17h0 M0-11h0 M-24-17h0 M-42-35h0 M-48-59h0 M-42-83h0 M-24-101h0"
  :ladle    => "M-38-36 q2 10 9 17"
}

pub view Crock(dish: Dish) {
  <g class="felt pen-{dish.name}">
    <path class="margin" d="{body(dish)} {handles(dish)}"/>
    <path class="handle-edge" d={handles(dish)}/>
    <path class="handle" d={handles(dish)}/>
    <Coloured outline={body(dish)}/>
    <path class="ink fine inside" d={inside(dish)}/>
    <path class="dabs" d={dabs(dish)}/>
  </g>
}

// A shelf is a rail with a row of wire hoops standing on it.
view Shelf(left: F64, y: F64, hoops: Size) {
  <path class="hoops" d={"M{left + 8.0} {y}" + " c2-44 24-44 26 0 m12 0".repeat(hoops)}/>
  <path class="ink" d="M{left} {y + 3.0} h{F64(hoops) * 38.0 + 4.0}"/>
}

pub view WireRack() {
  <g class="felt">
    <path class="hoops" d="M386 175 L308 365 M998 175 L1072 365"/>
    <Shelf left={386.0} y={top_shelf} hoops={16}/>
    <Shelf left={308.0} y={bottom_shelf} hoops={20}/>
    <path class="ink" d="M308 365 L314 470 M1072 365 L1066 470"/>
    <path class="ink" d="M288 426 L296 466 Q298 475 310 475 H1068 Q1080 475 1082 466 L1089 426"/>
  </g>
}

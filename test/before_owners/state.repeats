МЪ4E²Фщ÷ешubf╤?б_|?│ ╩ФF╡XёокJЫ{
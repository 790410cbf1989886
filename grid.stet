// A picture's pixels are numbered from 0, row by row from the top left.

pub data Grid { width: Size, height: Size } where width >= 1 and height >= 1

pub fn Grid.size(self) -> Int { @width * @height }

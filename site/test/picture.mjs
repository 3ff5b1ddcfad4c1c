// Where a cell is in the lawn's picture. These measures are those of site/src/art/layout.stet.

export const picture = { width: 1000, height: 920 };

// The middle row fills the picture but for this much at each end.
const margin = 16;

// The lawn sits this much too high, to leave room for the soil under it.
const lift = 14;

// The middle of a cell, on a lawn that has this many rows.
export function middleOf(row, cell, rows) {
  const middleRow = (rows + 1) / 2;
  const cellsInRow = rows - Math.abs(row - middleRow);
  const cellWidth = (picture.width - 2 * margin) / rows;
  const rowHeight = (cellWidth * Math.sqrt(3)) / 2;
  return {
    x: picture.width / 2 + cellWidth * (cell - (cellsInRow + 1) / 2),
    y: picture.height / 2 - lift + rowHeight * (row - middleRow),
  };
}

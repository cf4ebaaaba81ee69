// Chooses the columns of the bars and connectors.
import ./calendar { Calendar }
import ./connectors { Connector }
import ./rows { Bar }

// The bars and connectors are in the same order as the chart's.
pub data Layout { calendar: Calendar, bars: List<Bar?>, connectors: List<Connector> }

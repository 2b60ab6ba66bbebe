// A small program for the club. It reads a line of weather for each day, and shows what the
// volunteers find at seven the next morning. The pump runs between two whole hours each day:
//
//     club 22 7 < january.txt
//
// Or each line ends with the day's prices, and it plans the hours for a pump of 750 W, so that there
// are at most 25 minutes of chopping:
//
//     club plan 750 25 < week.txt
//
// Each line is read as a Day, which is run to give a Morning, which is printed. A step that can
// refuse a day returns what's wrong with it, or else NULL.

#include "avanto.h"
#include <ctype.h>
#include <math.h>
#include <stdio.h>
#include <stdlib.h>
#include <string.h>

#define COUNT(array) (sizeof(array) / sizeof *(array))
#define SPACES " \t\n\v\f\r"

enum { MORNING = 7, HOURS_PER_DAY = 24 };

static avanto_Point shoreline[] = {{-300, 40}, {-30, 3}, {-9, 2}, {-3, 0},  {4, 0},     {7, 3},
                                   {8, 9},     {11, 10}, {14, 4}, {250, 60}, {100, 700}, {-200, 600}};
static avanto_Point dock[] = {{-1, -2}, {1, -2}, {1, 6}, {-1, 6}};
static avanto_Point hole[] = {{-2, 6}, {2, 6}, {2, 10}, {-2, 10}};

static const avanto_Site site = {
    .shoreline = {shoreline, COUNT(shoreline), 0},
    .dock = {dock, COUNT(dock), 0},
    .hole = {hole, COUNT(hole), 0},
    .pump = {.position = {0, 6.5}, .litres_per_second = 25, .heading_degrees = {true, 0}},
    .first_cover = {.black_ice = 150000},
};

// How the pump's hours are chosen.
typedef enum { ON_TIMER, BY_PLAN } Mode;
typedef struct { int from, to; } Timer;
typedef struct { int64_t watts, limit; } Planner;

typedef struct {
  Mode mode;
  union { Timer timer; Planner planner; };
} Settings;

// One line of the input. Only a plan's lines have prices.
typedef struct { double low, high, wind, noon_sun, precipitation, bottom_water; } Weather;
typedef struct { Weather weather; int64_t prices[HOURS_PER_DAY]; } Day;

// What a plan comes to, for one day or for all of them.
typedef struct { long long pumped_hours, watt_hours, cents, minutes; } Totals;

// A day's planned run of the pump. `start` counts hours from the morning.
typedef struct { int start; bool is_over_limit; Totals totals; } Run;

// What the volunteers find and chop. Only a plan's mornings have a run.
typedef struct {
  bool is_all_open;
  double open_area, thinned_area;
  avanto_Chopping work;
  avanto_Profile undisturbed;
  Run run;
} Morning;

// ---- Reading the arguments and the days ----

static bool read_clock(const char *text, int *clock) {
  char extra;
  return sscanf(text, "%2d%c", clock, &extra) == 1 && 0 <= *clock && *clock <= HOURS_PER_DAY;
}

static bool read_whole(const char *text, int64_t low, int64_t high, int64_t *number) {
  char *end;
  *number = strtoll(text, &end, 10);
  return end != text && !*end && low <= *number && *number <= high;
}

static bool read_settings(int argc, char **argv, Settings *settings) {
  if (argc == 4 && strcmp(argv[1], "plan") == 0) {
    settings->mode = BY_PLAN;
    return read_whole(argv[2], 1, avanto_max_pump_watts, &settings->planner.watts) &&
           read_whole(argv[3], 0, avanto_max_chopping_limit, &settings->planner.limit);
  }

  settings->mode = ON_TIMER;
  return argc == 3 && read_clock(argv[1], &settings->timer.from) && read_clock(argv[2], &settings->timer.to);
}

// Returns the rest of the text, or NULL if it doesn't start with a number.
static const char *read_number(const char *text, double *number) {
  int size;
  return sscanf(text, "%lf%n", number, &size) == 1 ? text + size : NULL;
}

static bool is_end_of_word(const char *text) { return !*text || isspace((unsigned char)*text); }

// Says whether the text starts with two numbers that have no white space between them.
static bool runs_together(const char *text) {
  double number;
  const char *rest = read_number(text, &number);
  return rest && !is_end_of_word(rest) && read_number(rest, &number);
}

// Returns the rest of the line, or NULL if its first six words aren't one number each.
static const char *read_weather(const char *line, Weather *weather) {
  double *numbers[] = {&weather->low,      &weather->high,          &weather->wind,
                       &weather->noon_sun, &weather->precipitation, &weather->bottom_water};
  for (size_t i = 0; i < COUNT(numbers); i++) {
    line = read_number(line, numbers[i]);
    if (!line || !is_end_of_word(line)) return NULL;
  }

  return line;
}

static const char *read_unpriced_line(const char *line, Day *day) {
  const char *rest = read_weather(line, &day->weather);
  return !rest || rest[strspn(rest, SPACES)] ? "expected six numbers" : NULL;
}

static const char *read_priced_line(const char *line, Day *day) {
  const char *miscounted = "expected six numbers, and then 1 or 24 prices";
  const char *rest = read_weather(line, &day->weather);
  if (!rest) return miscounted;

  int count = 0;
  bool are_whole = true;
  while (*(rest += strspn(rest, SPACES))) {
    if (count == HOURS_PER_DAY || runs_together(rest)) return miscounted;

    char *end;
    day->prices[count++] = strtoll(rest, &end, 10);
    rest += strcspn(rest, SPACES);
    if (end != rest) are_whole = false;
  }

  if (count != 1 && count != HOURS_PER_DAY) return miscounted;
  for (int i = count; i < HOURS_PER_DAY; i++) day->prices[i] = day->prices[0];
  return are_whole ? NULL : "the price isn't a whole number";
}

static const char *read_day(const char *line, Mode mode, Day *day) {
  const char *problem = mode == BY_PLAN ? read_priced_line(line, day) : read_unpriced_line(line, day);
  if (problem) return problem;
  return day->weather.low > day->weather.high ? "the low is above the high" : NULL;
}

static bool is_blank_or_comment(const char *line, size_t size) {
  return strspn(line, " \t\r\n") == size || line[0] == '#';
}

// ---- Running a day ----

static const char *const bad_readings[] = {
    [avanto_Reading_air] = "the air temperature is out of range",
    [avanto_Reading_wind] = "the wind is out of range",
    [avanto_Reading_sun] = "the sunlight is out of range",
    [avanto_Reading_precipitation] = "the precipitation is out of range",
    [avanto_Reading_bottom_water] = "the bottom water temperature is out of range",
};

static int clock_after(int hours_from_morning) { return (MORNING + hours_from_morning) % HOURS_PER_DAY; }

// Returns an hour's weather, with the pump off. The air is warmest at two in the afternoon, and the
// sun is up from nine to three.
static avanto_Hour hour_of(Weather weather, int clock) {
  double warmth = (1 + cos((clock - 14) * M_PI / 12)) / 2;
  double daylight = 9 < clock && clock < 15 ? cos((clock - 12) * M_PI / 6) : 0;

  // Rounding can take this sum above the high, but never below the low. fmin would hide a NaN.
  double air = weather.low + (weather.high - weather.low) * warmth;
  if (air > weather.high) air = weather.high;

  return (avanto_Hour){
      .air_celsius = air,
      .wind_metres_per_second = weather.wind,
      .sun_watts_per_square_metre = weather.noon_sun * daylight,
      .precipitation_millimetres = weather.precipitation / HOURS_PER_DAY,
      .bottom_water_celsius = weather.bottom_water,
  };
}

static bool is_timer_on(Timer timer, int clock) {
  if (timer.from <= timer.to) return timer.from <= clock && clock < timer.to;
  return clock >= timer.from || clock < timer.to;
}

static void pump_on_timer(Timer timer, avanto_Hour hours[HOURS_PER_DAY]) {
  for (int i = 0; i < HOURS_PER_DAY; i++) hours[i].is_pump_on = is_timer_on(timer, clock_after(i));
}

static avanto_ForecastHour free_hour(avanto_Hour hour, int64_t price) {
  return (avanto_ForecastHour){
      .air_celsius = hour.air_celsius,
      .wind_metres_per_second = hour.wind_metres_per_second,
      .sun_watts_per_square_metre = hour.sun_watts_per_square_metre,
      .precipitation_millimetres = hour.precipitation_millimetres,
      .bottom_water_celsius = hour.bottom_water_celsius,
      .price = price,
      .pump = avanto_PumpSetting_free,
  };
}

// Every hour is free, so the pumped hours are all in one run.
static Run run_of(const avanto_DayPlan *plan) {
  int start = 0;
  while (plan->pumped_hours > 0 && !plan->hours.data[start].is_pump_on) start++;
  return (Run){start, plan->is_over_limit, {plan->pumped_hours, plan->watt_hours, plan->cents, plan->work.minutes}};
}

static const char *pump_by_plan(const avanto_Lake *lake, Planner planner, const int64_t prices[HOURS_PER_DAY],
                                avanto_Hour hours[HOURS_PER_DAY], Run *run) {
  avanto_ForecastHour free_hours[HOURS_PER_DAY];
  for (int i = 0; i < HOURS_PER_DAY; i++) free_hours[i] = free_hour(hours[i], prices[i]);

  avanto_ForecastDay forecast = {.hours = {free_hours, HOURS_PER_DAY, 0}};
  avanto_PlanOrPlanProblem plan =
      avanto_Lake_plan(lake, planner.watts, planner.limit, (avanto_ForecastDaySlice){&forecast, 1});
  if (plan.kind == avanto_PlanOrPlanProblem_failed) {
    // The arguments have been checked, so only a reading or a price can be wrong.
    bool is_reading = plan.failed.kind == avanto_PlanProblem_bad_reading;
    return is_reading ? bad_readings[plan.failed.bad_reading.reading] : "the price is out of range";
  }

  const avanto_DayPlan *planned = &plan.ok.days.data[0];
  for (int i = 0; i < HOURS_PER_DAY; i++) hours[i].is_pump_on = planned->hours.data[i].is_pump_on;
  *run = run_of(planned);
  avanto_drop_Plan(&plan.ok);
  return NULL;
}

static void look_and_chop(avanto_Lake *lake, Morning *morning) {
  avanto_Opening opening = avanto_Lake_opening(lake);
  morning->is_all_open = opening.kind == avanto_Opening_unbounded;
  morning->open_area = opening.kind == avanto_Opening_open ? opening.open.square_metres : 0;
  avanto_drop_Opening(&opening);

  avanto_ThinnedSquareList thinned = avanto_Lake_thinned_ice(lake);
  morning->thinned_area = thinned.size * avanto_square_side * avanto_square_side;
  avanto_drop_ThinnedSquareList(&thinned);

  morning->undisturbed = avanto_Lake_undisturbed_profile(lake);
  morning->work = avanto_Lake_chop(lake);
}

// Unless the day is refused, the caller has to drop the morning's profile.
static const char *run_day(avanto_Lake *lake, Settings settings, const Day *day, Morning *morning) {
  avanto_Hour hours[HOURS_PER_DAY];
  for (int i = 0; i < HOURS_PER_DAY; i++) hours[i] = hour_of(day->weather, clock_after(i));

  if (settings.mode == ON_TIMER) {
    pump_on_timer(settings.timer, hours);
  } else {
    const char *problem = pump_by_plan(lake, settings.planner, day->prices, hours, &morning->run);
    if (problem) return problem;
  }

  avanto_NothingOrBadHour passed = avanto_Lake_pass_hours(lake, (avanto_HourSlice){hours, HOURS_PER_DAY});
  if (passed.kind == avanto_NothingOrBadHour_failed) return bad_readings[passed.failed.reading];

  look_and_chop(lake, morning);
  return NULL;
}

// ---- Printing the report ----

static void print_heading(Mode mode) {
  printf("day  open m2  thinned m2  chop kg  minutes  %sundisturbed lake, from the bottom up, in cm\n",
         mode == BY_PLAN ? " pump    euros        " : "");
}

static void print_run(Run run) {
  int hours = (int)run.totals.pumped_hours;
  if (hours == 0 || hours == HOURS_PER_DAY) printf(" %5s", hours ? "all" : "off");
  else printf(" %02d-%02d", clock_after(run.start), clock_after(run.start + hours));

  printf(" %8.2f  %4s ", run.totals.cents / 100.0, run.is_over_limit ? "over" : "");
}

static void print_layers(avanto_LayerList layers) {
  static const char *const materials[] = {
      [avanto_Material_black_ice] = "black ice",
      [avanto_Material_snow_ice] = "snow ice",
      [avanto_Material_slush] = "slush",
      [avanto_Material_snow] = "snow",
  };

  for (size_t i = 0; i < layers.size; i++) {
    avanto_Layer layer = layers.data[i];
    printf("%s %s ", i ? "," : "", materials[layer.material]);
    if (layer.thickness < 1000) printf("<0.1");
    else printf("%.1f", layer.thickness / 1e4);
  }

  puts(layers.size ? "" : " open water");
}

static void print_morning(int number, const Morning *morning, Mode mode) {
  if (morning->is_all_open) printf("%3d %8s", number, "all");
  else printf("%3d %8.1f", number, morning->open_area);

  printf(" %11.0f %8lld %8lld ", morning->thinned_area, (long long)morning->work.kilograms,
         (long long)morning->work.minutes);
  if (mode == BY_PLAN) print_run(morning->run);
  print_layers(morning->undisturbed.layers);
}

static void print_totals(Totals totals) {
  int decimals = totals.watt_hours % 10 ? 3 : 2;
  printf("\nTotals: %lld hours, %.*f kWh, %.2f euros and %lld minutes.\n", totals.pumped_hours, decimals,
         totals.watt_hours / 1000.0, totals.cents / 100.0, totals.minutes);
}

static const char hazard_symbols[] = {
    [avanto_Hazard_open_water] = '~', [avanto_Hazard_thinned_ice] = '!', [avanto_Hazard_untested_ice] = '.'};

static char symbol_at(const avanto_Lake *lake, avanto_Point point) {
  avanto_Spot spot = avanto_Lake_spot_at(lake, &point);
  char symbol = spot.kind == avanto_Spot_lake   ? hazard_symbols[spot.lake.hazard]
                : spot.kind == avanto_Spot_dock ? '='
                                                : '#';
  avanto_drop_Spot(&spot);
  return symbol;
}

static void print_map(const avanto_Lake *lake) {
  puts("\nAfter the last morning's chopping. North is up, and a row is one metre.");
  for (double north = 30.5; north > -2; north--) {
    for (double east = -17.75; east < 18; east += 0.5) putchar(symbol_at(lake, (avanto_Point){east, north}));
    putchar('\n');
  }

  puts("# Land.  = Dock.");
  for (avanto_Hazard hazard = 0; hazard < COUNT(hazard_symbols); hazard++) {
    avanto_Str warning = avanto_Hazard_warning(hazard);
    printf("%c %.*s\n", hazard_symbols[hazard], (int)warning.size, warning.data);
  }
}

// ---- Putting those together ----

static void add_to(Totals *totals, Totals day) {
  totals->pumped_hours += day.pumped_hours;
  totals->watt_hours += day.watt_hours;
  totals->cents += day.cents;
  totals->minutes += day.minutes;
}

static const char *report_day(avanto_Lake *lake, Settings settings, const char *line, int number, Totals *totals) {
  Day day;
  const char *problem = read_day(line, settings.mode, &day);
  if (problem) return problem;

  Morning morning = {0};
  problem = run_day(lake, settings, &day, &morning);
  if (problem) return problem;

  print_morning(number, &morning, settings.mode);
  add_to(totals, morning.run.totals);
  avanto_drop_Profile(&morning.undisturbed);
  return NULL;
}

// Stops at a day that can't be read or used, says why, and returns false.
static bool report_days(avanto_Lake *lake, Settings settings) {
  print_heading(settings.mode);

  char *line = NULL;
  size_t capacity = 0;
  int number = 1;
  Totals totals = {0};
  const char *problem = NULL;
  for (ssize_t size; (size = getline(&line, &capacity, stdin)) != -1;) {
    if (is_blank_or_comment(line, size)) continue;

    problem = report_day(lake, settings, line, number, &totals);
    if (problem) break;
    number++;
  }

  free(line);
  if (!problem && !feof(stdin)) problem = "couldn't read the weather";
  if (problem) {
    fprintf(stderr, "day %d: %s\n", number, problem);
    return false;
  }

  if (settings.mode == BY_PLAN) print_totals(totals);
  print_map(lake);
  return true;
}

int main(int argc, char **argv) {
  Settings settings = {0};
  if (!read_settings(argc, argv, &settings)) {
    fputs("usage: club PUMP_ON_HOUR PUMP_OFF_HOUR < WEATHER, with hours from 0 to 24\n"
          "       club plan WATTS MINUTES < WEATHER_AND_PRICES, with 1 to 100000 watts and 0 to 100000 minutes\n",
          stderr);
    return 2;
  }

  avanto_LakeOrSiteProblem made = avanto_Lake_new(&site);
  if (made.kind == avanto_LakeOrSiteProblem_failed) {
    avanto_Str message = avanto_SiteProblem_message(made.failed);
    fprintf(stderr, "%.*s\n", (int)message.size, message.data);
    return 1;
  }

  bool is_done = report_days(&made.ok, settings);
  avanto_drop_Lake(&made.ok);
  if (fflush(stdout) != 0 || ferror(stdout)) {
    fputs("couldn't write the report\n", stderr);
    return 1;
  }

  return is_done ? 0 : 1;
}
